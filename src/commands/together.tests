// What `decode --together` prints.
import server/scenarios { run_command }
import /src/main { in_shop, printed, rejected }
import /src/model { model_code }
import ./shop_lists { interleaved_list, sample_list_with_choices }

const list_with_polish = concat([sample_list_with_choices, "6 polish: clean and polish\n"])

test "--together shows the work that both shoes get once, and then the rest" with scenarios {
  sole = "  - new sole\n      material: rubber\n      color: black\n"
  in_shop(list_with_polish, () => {
    expect run_command("decode --together 24T747K")
      == printed("Both shoes:\n{sole}Left shoe:\n  - new heel\n")
    expect run_command("decode 24T747K")
      == printed("Left shoe:\n  - new heel\n{sole}Right shoe:\n{sole}")
    expect run_command("decode --together 4LN5")
      == printed("Both shoes:\n  - new heel\n  - clean and polish\n")
    expect run_command("decode 423cr6286vj --together") == printed(
      "Both shoes:\n  - new heel\n  - clean and polish\n"
        + "Left shoe:\n  - new sole\n      material: leather\n      color: natural\n"
        + "Right shoe:\n  - stitching\n  - dye the leather\n      color: dark brown\n"
    )

    expect run_command("decode --together 73RL4PV") == printed(
      "Both shoes:\n  - new sole\n      material: leather\n      color (not given)\n"
        + "  - dye the leather\n      color (not given)\n"
        + "Right shoe:\n  - stitching\n"
    )
  })
}

test "with --together, a shoe that gets no work still says so" with scenarios {
  in_shop(list_with_polish, () => {
    expect run_command("decode --together 3T3KH3") == printed(
      "Left shoe: no repairs\nRight shoe:\n  - new heel\n  - dye the leather\n      color: black\n"
    )

    expect run_command("decode --together 227")
      == printed("Left shoe:\n  - new heel\nRight shoe: no repairs\n")
  })
}

test "with --together, a repair whose answers differ stays whole under each shoe" with scenarios {
  sole = "  - new sole\n      material: rubber\n      color"
  in_shop(list_with_polish, () => {
    expect run_command("decode --together {model_code([1, 2, 16, 17], [1, 2, 16, 18])}") == printed(
      "Both shoes:\n  - new heel\nLeft shoe:\n{sole}: black\nRight shoe:\n{sole}: natural\n"
    )

    expect run_command("decode --together {model_code([2, 16], [2, 16, 17])}")
      == printed("Left shoe:\n{sole} (not given)\nRight shoe:\n{sole}: black\n")
  })
}

test "with --together, several repairs can differ at once" with scenarios {
  sole = "  - new sole\n      material: rubber\n      color"
  dye = "  - dye the leather\n      color"
  in_shop(interleaved_list, () => {
    expect run_command("decode --together 44RP7232XV") == printed(
      "Both shoes:\n  - new heel\nLeft shoe:\n{sole}: black\n{dye}: black\n"
        + "Right shoe:\n{sole}: natural\n{dye} (not given)\n"
    )
  })
}

test "--together doesn't depend on which options the clerk used" with scenarios {
  order =
    each("-b heel,dye:black", "-l heel,dye:black -r DYE:Black,heel", "-r heel -b dye:black -l heel")
  in_shop(list_with_polish, () => {
    code = run_command("encode {order}").stdout
    expect run_command("decode --together {code.trim()}")
      == printed("Both shoes:\n  - new heel\n  - dye the leather\n      color: black\n")
  })
}

test "with --together, a bad code is rejected for the same reason as without" with scenarios {
  in_shop(list_with_polish, () => {
    for (code, reason) in [
      ("24T477K", "its check characters don't match the rest"),
      ("4TMKD", "it has a choice without its repair"),
      ("{model_code([2, 15, 16], [2, 15, 16])}", "it has two answers to one question"),
      ("{model_code([1, 4], [1, 4])}", "repair 4 isn't in the list"),
      ("RR2", "it doesn't stand for any order"),
      ("''", "it's too short"),
      // The option has no short form, so this is a code.
      ("-t", "character 1 is never used in a code"),
    ] {
      expect run_command("decode {code}") == rejected(reason)
      expect run_command("decode --together {code}") == rejected(reason)
      expect run_command("decode {code} --together") == rejected(reason)
    }
  })
}
