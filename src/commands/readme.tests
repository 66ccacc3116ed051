// The examples in README.md, run on the sample lists.
import server/scenarios { run_command, write_file }
import /src/main { failed, in_shop, printed, rejected }
import ./shop_lists { sample_list, sample_list_with_choices }

test "the examples in README.md hold for the sample list" with scenarios {
  in_shop(sample_list, () => {
    expect run_command("encode --left heel --right stitching,sole") == printed("2334N\n")
    expect run_command("decode 2334N")
      == printed("Left shoe:\n  - new heel\nRight shoe:\n  - new sole\n  - stitching\n")
    expect run_command("decode 233N4") == rejected("its check characters don't match the rest")
    expect run_command("encode --both heel,polish --left zipper") == printed("4LJ76\n")

    expect run_command("encode --left glue,insole") == printed("R22R2\n")
    expect run_command("decode R2R2")
      == printed("Left shoe:\n  - reglue the sole\nRight shoe: no repairs\n")
  })
}

test "the examples in README.md hold for the sample list with choices" with scenarios {
  list = "-f repairs-with-choices.txt"
  sole = "  - new sole\n      material: rubber\n"
  in_shop(sample_list, () => {
    write_file("repairs-with-choices.txt", sample_list_with_choices)
    expect run_command("{list} encode --both sole:rubber:black --left heel") == printed("24T747K\n")
    expect run_command("{list} decode 24T747K") == printed(
      "Left shoe:\n  - new heel\n{sole}      color: black\nRight shoe:\n{sole}      color: black\n"
    )

    expect run_command("{list} decode --together 24T747K")
      == printed("Both shoes:\n{sole}      color: black\nLeft shoe:\n  - new heel\n")

    expect run_command("{list} encode --left sole:rubber")
      == failed(1, "\"sole\" on the left shoe needs an answer for \"color\": black, natural")
    expect run_command("{list} encode --undecided --left sole:rubber") == printed("5T54X\n")
    expect run_command("{list} decode 5T54X")
      == printed("Left shoe:\n{sole}      color (not given)\nRight shoe: no repairs\n")
  })
}

test "a moved character, a torn code and two swaps can get through, as README.md warns"
    with scenarios {
  (meant, code, slip, misread) = each(
    ("-l heel -b insole", "2R4VF", "R42VF", "-b glue -l insole"),
    ("-l heel,sole -b tip", "2277M", "227", "-l heel"),
    ("-l heel,insole -r eyelets", "2R2F76", "R2F276", "-l glue,eyelets -r zipper"),
  )

  in_shop(sample_list, () => {
    expect run_command("encode {meant}") == printed("{code}\n")
    expect run_command("encode {misread}") == printed("{slip}\n")
    expect run_command("decode {slip}").exit_code == 0
  })
}
