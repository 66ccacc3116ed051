// The shop's list: which file is read, what `list` prints, which lists are refused, and what a
// change to the list does to tickets that are out.
import server/scenarios { run_command, write_file }
import /src/main { failed, in_shop, printed, rejected }
import /src/model { model_code }
import ./shop_lists {
  interleaved_list, list_with_choices, list_without_choices, sample_list_with_choices,
}

test "the list comes from repairs.txt, unless another file is named" with scenarios {
  in_shop(list_without_choices, () => {
    expect run_command("list") == printed(
      " 1  heel       new heel\n 2  sole       new sole\n"
        + " 3  stitching  stitching\n40  dye        dye black\n"
    )

    write_file("boots.txt", "5 zip: new zipper\n")
    expect run_command("list --repairs boots.txt") == printed("5  zip  new zipper\n")
    expect run_command("-f boots.txt list") == printed("5  zip  new zipper\n")
  })
}

test "both commands use the list that's named, and not repairs.txt" with scenarios {
  in_shop(list_without_choices, () => {
    write_file("boots.txt", "1 zip: new zipper\n")
    expect run_command("encode -f boots.txt -l zip") == printed("227\n")
    expect run_command("decode 227 -f boots.txt")
      == printed("Left shoe:\n  - new zipper\nRight shoe: no repairs\n")
  })
}

test "a named list may be from Windows, with an accent and the largest number" with scenarios {
  boots =
    "\u{FEFF}# Boots\r\n9223372036854775807 Ösen: new eyelets\r\nchoice 1 ösen, metal: brass\r\n"
  in_shop(interleaved_list, () => {
    write_file("boots.txt", boots)
    expect run_command("encode --repairs boots.txt --right ' öSEN : Brass'")
      == printed("3WXVWVVWXRRVXVVVXVRRWRRWRWXNF4\n")
  })
}

test "list shows each choice under its repair, in the file's order and spelling" with scenarios {
  in_shop(interleaved_list, () => {
    expect run_command("list") == printed("""
       2  sole         new sole
      16    material:  rubber
      17    color:     black
      15    material:  leather
      18    Color:     natural
       1  heel         new heel
      14  dye          dye the leather
      19    color:     black
      20    color:     dark brown

      """)
  })
}

test "a list that's missing or wrong is refused" with scenarios {
  in_shop(list_without_choices, () => {
    expect run_command("list -f gone.txt")
      == failed(2, "can't read the list of repairs: gone.txt: no such file or folder")

    write_file("repairs.txt", "1 heel: new heel\n1 sole: new sole\n")
    expect run_command("list")
      == failed(2, "line 2 of the list of repairs: an earlier repair has the same number")

    for empty in ["", "# Nothing yet\n\n"] {
      write_file("repairs.txt", empty)
      expect run_command("list") == failed(2, "the list of repairs is empty")
    }
  })
}

test "one bad line stops every command, even one that doesn't need it" with scenarios {
  command = each("list", "encode -l heel", "decode 227")
  in_shop("1 heel: new heel\n2 sole: New Heel\n", () => {
    expect run_command(command)
      == failed(2, "line 2 of the list of repairs: an earlier repair has the same description")

    write_file("repairs.txt", concat(["1 heel: new heel\n2 sole: new ", [0xFF]]))
    expect run_command(command)
      == failed(2, "can't read the list of repairs: repairs.txt: it isn't UTF-8 text")
  })
}

test "a repair can't have an earlier choice's number" with scenarios {
  list =
    "1 heel: new heel\n2 sole: new sole\nchoice 3 sole, material: leather\n3 stitching: stitching\n"
  in_shop(list, () => {
    expect run_command("encode --left heel")
      == failed(2, "line 4 of the list of repairs: an earlier choice has the same number")
  })
}

test "a line that's hidden behind another kind of line break stops every command" with scenarios {
  (list, line_number) = each(
    ("14 dye: dye the leather\n# colors\rchoice 19 dye, color: black\r", 2),
    ("1 heel:\r2 sole: new sole\n", 1),
    ("# Our repairs\r1 heel: new heel\r2 sole: new sole\r", 1),
    ("1 heel: new heel\r\n\r\n# soles\u{2028}2 sole: new sole\r\n", 3),
    ("1 heel: new heel\n# one\u{C}# two\n1 sole: new sole\n", 2),
  )

  reason =
    "it has a line break inside it, such as a lone CR, but lines have to end with LF or CR LF"
  in_shop(list, () => {
    for command in ["list", "encode --left dye", "decode 227", "decode --together 227"] {
      expect run_command(command)
        == failed(2, "line {line_number} of the list of repairs: {reason}")
    }
  })
}

test "at either end of a line, another kind of line break counts as a space" with scenarios {
  list = "# heels\tand soles \r\r\n1 heel: new heel\u{2028}\n\u{C}\n\r2 sole: new sole\n# end\r"
  in_shop(list, () => {
    expect run_command("decode 2335")
      == printed("Left shoe:\n  - new heel\nRight shoe:\n  - new sole\n")
  })
}

test "a list needs no final line break, so one that's cut short or joined can load" with scenarios {
  dyed = "Left shoe:\n  - dye the leather\n      color:"
  list = "14 dye: dye the leather\nchoice 19 dye, color: black\nchoice 20 dye, color: dark brown"
  in_shop(list, () => {
    expect run_command("decode T5MLD") == printed("{dyed} dark brown\nRight shoe: no repairs\n")

    write_file("repairs.txt", sample_list_with_choices[..sample_list_with_choices.size - 7])
    expect run_command("decode T5MLD") == printed("{dyed} dark\nRight shoe: no repairs\n")

    write_file("repairs.txt", "1 heel: new heel2 sole: new sole")
    expect run_command("list") == printed("1  heel  new heel2 sole: new sole\n")
  })
}

test "a ticket outlives changes to the list, unless one of its repairs is removed" with scenarios {
  in_shop("4 tip: new tip\n3 sew: sewing\n2 sole: new sole\n1 heel: new heel\n", () => {
    expect run_command("decode 2334N")
      == printed("Left shoe:\n  - new heel\nRight shoe:\n  - new sole\n  - sewing\n")

    write_file("repairs.txt", "1 heel: new heel\n3 stitching: stitching\n")
    expect run_command("decode 2334N") == rejected("repair 2 isn't in the list")
  })
}

test "a ticket from before the shop added choices still reads" with scenarios {
  in_shop(list_with_choices, () => {
    expect run_command("decode 2334N") == printed(
      "Left shoe:\n  - new heel\n"
        + "Right shoe:\n  - new sole\n      material (not given)\n      color (not given)\n"
        + "  - stitching\n"
    )
  })
}

fn list_with_colors(for_black: Str, for_natural: Str) -> Text {
  "1 heel: new heel\n2 sole: new sole\n"
    + "choice 15 sole, material: leather\nchoice 16 sole, material: rubber\n"
    + "choice 17 sole, {for_black}: black\nchoice 18 sole, {for_natural}: natural\n"
}

test "a question that's reworded on all of its lines is still one question" with scenarios {
  sole = "  - new sole\n      material: rubber\n      colour: black\n"
  in_shop(list_with_colors("colour", "colour"), () => {
    expect run_command("decode 24T747K")
      == printed("Left shoe:\n  - new heel\n{sole}Right shoe:\n{sole}")
  })
}

test "a question that's reworded on only one of its lines becomes two" with scenarios {
  (question, reworded) = each(("color", "colour"), ("sole color", "sole\u{A0}color"))
  in_shop(list_with_colors(question, reworded), () => {
    expect run_command("encode --left sole:rubber:black")
      == failed(1, "\"sole\" on the left shoe needs an answer for \"{reworded}\": natural")
    expect run_command("encode --left sole:rubber:black:natural")
      == printed("{model_code([2, 16, 17, 18], [])}\n")
  })
}
