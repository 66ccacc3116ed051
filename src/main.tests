// These tests run the real main on a simulated machine.
import server/scenarios { CommandResult, run_command, write_file }

const shop_list = "1 heel: new heel\n2 sole: new sole\n3 stitching: stitching\n40 dye: dye black\n"

fn in_shop(scene: fn()) {
  scenarios.run(main, autostart: false, files: [("repairs.txt", shop_list)], scene)
}

fn printed(stdout: Str) -> CommandResult { CommandResult { stdout } }

// A run that fails prints nothing on standard output.
fn failed(exit_code: u8, message: Str) -> CommandResult {
  CommandResult { exit_code, stderr: "repair-ticket: {message}\n" }
}

test "the list comes from repairs.txt, unless another file is named" with scenarios {
  in_shop(() => {
    expect run_command("list") == printed(
      " 1  heel       new heel\n 2  sole       new sole\n"
        + " 3  stitching  stitching\n40  dye        dye black\n"
    )

    write_file("boots.txt", "5 zip: new zipper\n")
    expect run_command("list --repairs boots.txt") == printed("5  zip  new zipper\n")
    expect run_command("-f boots.txt list") == printed("5  zip  new zipper\n")
  })
}

test "a list that's missing or wrong is refused" with scenarios {
  in_shop(() => {
    expect run_command("list -f gone.txt")
      == failed(2, "can't read the list of repairs: gone.txt: no such file or folder")

    write_file("repairs.txt", "1 heel: new heel\n1 sole: new sole\n")
    expect run_command("list")
      == failed(2, "line 2 of the list of repairs: an earlier repair has the same number")

    write_file("repairs.txt", "")
    expect run_command("list") == failed(2, "the list of repairs is empty")
  })
}

test "an order has one code, however it's typed" with scenarios {
  in_shop(() => {
    expect run_command("encode --left heel --right stitching,sole") == printed("2334N\n")
    expect run_command("encode -r sole -l HEEL -r stitching") == printed("2334N\n")
    expect run_command("encode -l heel -r 'sole, stitching'") == printed("2334N\n")
    expect run_command("encode --both dye") == printed("RRH3D\n")
    expect run_command("encode -l dye -r dye") == printed("RRH3D\n")
  })
}

test "an order that isn't clear gets no code" with scenarios {
  in_shop(() => {
    expect run_command("encode")
      == failed(1, "an order needs at least one repair: use --left, --right or --both")
    expect run_command("encode -l heel -r stitch")
      == failed(1, "there's no repair called \"stitch\" in the list")
    expect run_command("encode -l heel,") == failed(1, "there's no repair called \"\" in the list")
    expect run_command("encode -l heel -l heel")
      == failed(1, "\"heel\" is given twice for the left shoe")
    expect run_command("encode -r heel -b heel")
      == failed(1, "\"heel\" is given twice for the right shoe")

    // With a space in place of the comma, the second repair mustn't be dropped.
    spaced = run_command("encode -l heel sole")
    expect spaced.exit_code == 2 and spaced.stdout == ""
  })
}
