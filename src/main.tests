// These tests run the real main on a simulated machine.
import server/scenarios { CommandResult, run_command, write_file }

const shop_list = "1 heel: new heel\n2 sole: new sole\n3 stitching: stitching\n40 dye: dye black\n"

fn in_shop(scene: fn()) {
  scenarios.run(main, autostart: false, files: [("repairs.txt", shop_list)], scene)
}

fn printed(stdout: Str) -> CommandResult { CommandResult { stdout } }

// A run that fails prints nothing on standard output.
fn failed(exit_code: u8, message: Str) -> CommandResult {
  CommandResult { exit_code, stderr: "repair-ticket: {message}\n" }
}

test "the list comes from repairs.txt, unless another file is named" with scenarios {
  in_shop(() => {
    expect run_command("list") == printed(
      " 1  heel       new heel\n 2  sole       new sole\n"
        + " 3  stitching  stitching\n40  dye        dye black\n"
    )

    write_file("boots.txt", "5 zip: new zipper\n")
    expect run_command("list --repairs boots.txt") == printed("5  zip  new zipper\n")
    expect run_command("-f boots.txt list") == printed("5  zip  new zipper\n")
  })
}

test "a list that's missing or wrong is refused" with scenarios {
  in_shop(() => {
    expect run_command("list -f gone.txt")
      == failed(2, "can't read the list of repairs: gone.txt: no such file or folder")

    write_file("repairs.txt", "1 heel: new heel\n1 sole: new sole\n")
    expect run_command("list")
      == failed(2, "line 2 of the list of repairs: an earlier repair has the same number")

    write_file("repairs.txt", "")
    expect run_command("list") == failed(2, "the list of repairs is empty")
  })
}

test "an order has one code, however it's typed" with scenarios {
  in_shop(() => {
    expect run_command("encode --left heel --right stitching,sole") == printed("2334N\n")
    expect run_command("encode -r sole -l HEEL -r stitching") == printed("2334N\n")
    expect run_command("encode -l heel -r 'sole, stitching'") == printed("2334N\n")
    expect run_command("encode --both dye") == printed("RRH3D\n")
    expect run_command("encode -l dye -r dye") == printed("RRH3D\n")
  })
}

test "an order that isn't clear gets no code" with scenarios {
  in_shop(() => {
    expect run_command("encode")
      == failed(1, "an order needs at least one repair: use --left, --right or --both")
    expect run_command("encode -l heel -r stitch")
      == failed(1, "there's no repair called \"stitch\" in the list")
    expect run_command("encode -l heel,") == failed(1, "there's no repair called \"\" in the list")
    expect run_command("encode -l heel -l heel")
      == failed(1, "\"heel\" is given twice for the left shoe")
    expect run_command("encode -r heel -b heel")
      == failed(1, "\"heel\" is given twice for the right shoe")

    // With a space in place of the comma, the second repair mustn't be dropped.
    spaced = run_command("encode -l heel sole")
    expect spaced.exit_code == 2 and spaced.stdout == ""
  })
}

test "a code is shown in plain words, shoe by shoe" with scenarios {
  in_shop(() => {
    expect run_command("decode 2334N")
      == printed("Left shoe:\n  - new heel\nRight shoe:\n  - new sole\n  - stitching\n")
    expect run_command("decode rrh3d")
      == printed("Left shoe:\n  - dye black\nRight shoe:\n  - dye black\n")
    expect run_command("decode 227")
      == printed("Left shoe:\n  - new heel\nRight shoe: no repairs\n")
    expect run_command("decode 338")
      == printed("Left shoe: no repairs\nRight shoe:\n  - new heel\n")
  })
}

fn rejected(reason: Str) -> CommandResult { failed(1, "code rejected: {reason}") }

test "a bad code shows no repairs" with scenarios {
  in_shop(() => {
    for slip in ["2434N", "2334M", "3234N", "2343N", "233N4"] {
      expect run_command("decode {slip}") == rejected("its check characters don't match the rest")
    }

    expect run_command("decode Z334N") == rejected("character 1 is never used in a code")
    expect run_command("decode -RH3D") == rejected("character 1 is never used in a code")
    expect run_command("decode '233 4N'") == rejected("character 4 is never used in a code")
    expect run_command("decode ''") == rejected("it's too short")
    expect run_command("decode RR2") == rejected("it doesn't stand for any order")
  })
}

test "a ticket outlives changes to the list, unless one of its repairs is removed" with scenarios {
  in_shop(() => {
    write_file("repairs.txt", "4 tip: new tip\n3 sew: sewing\n2 sole: new sole\n1 heel: new heel\n")
    expect run_command("decode 2334N")
      == printed("Left shoe:\n  - new heel\nRight shoe:\n  - new sole\n  - sewing\n")

    write_file("repairs.txt", "1 heel: new heel\n3 stitching: stitching\n")
    expect run_command("decode 2334N") == rejected("repair 2 isn't in the list")
  })
}
