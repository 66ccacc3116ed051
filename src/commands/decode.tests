// What `decode` prints for a code, and which codes it rejects.
import server/scenarios { run_command }
import /src/main { failed, in_shop, printed, rejected }
import /src/model { model_code }
import ./shop_lists { interleaved_list, list_with_choices, list_without_choices }

test "a code is shown in plain words, shoe by shoe" with scenarios {
  in_shop(list_without_choices, () => {
    expect run_command("decode 2334N")
      == printed("Left shoe:\n  - new heel\nRight shoe:\n  - new sole\n  - stitching\n")
    expect run_command("decode rrh3d")
      == printed("Left shoe:\n  - dye black\nRight shoe:\n  - dye black\n")
    expect run_command("decode 227")
      == printed("Left shoe:\n  - new heel\nRight shoe: no repairs\n")
    expect run_command("decode 338")
      == printed("Left shoe: no repairs\nRight shoe:\n  - new heel\n")
  })
}

test "each choice is shown under its repair, on its shoe" with scenarios {
  in_shop(list_with_choices, () => {
    expect run_command("decode 24RK47754T") == printed(
      "Left shoe:\n  - new heel\n  - new sole\n      material: rubber\n      color: natural\n"
        + "  - dye the leather\n      color: dark brown\n"
        + "Right shoe:\n  - new sole\n      material: rubber\n      color: natural\n"
        + "  - dye the leather\n      color: black\n"
    )
  })
}

test "a bad code shows no repairs" with scenarios {
  in_shop(list_without_choices, () => {
    for slip in ["2434N", "2334M", "3234N", "2343N", "233N4"] {
      expect run_command("decode {slip}") == rejected("its check characters don't match the rest")
    }

    expect run_command("decode Z334N") == rejected("character 1 is never used in a code")
    expect run_command("decode -RH3D") == rejected("character 1 is never used in a code")
    expect run_command("decode '233 4N'") == rejected("character 4 is never used in a code")
    expect run_command("decode ''") == rejected("it's too short")
    expect run_command("decode RR2") == rejected("it doesn't stand for any order")
  })
}

test "a wrong character that makes a code look like an option shows no repairs" with scenarios {
  in_shop(list_without_choices, () => {
    // These are "hhn" and "rf7f", with a dash for the first character.
    expect run_command("decode -hn") == rejected("character 1 is never used in a code")
    expect run_command("decode -f7f") == failed(
      2,
      "an argument that starts with -f could be that option or an operand. "
        + "Put a space before the option's value, or -- before the operand (see --help)",
    )
  })
}

// No claim covers the messages, where a guess at the code could get out.
test "no wrong character gets a hint of the right one" with scenarios {
  code = "2334N"
  at = each(0..code.size)
  in_shop(list_without_choices, () => {
    for wrong in "23456789CDFHJKLMNPRTVWX01OSZ-".chars {
      if wrong == Char(code[at]) { continue }

      reason = if wrong is '0' | '1' | 'O' | 'S' | 'Z' | '-' {
        "character {at + 1} is never used in a code"
      } else {
        "its check characters don't match the rest"
      }

      expect run_command("decode {code[..at]}{wrong}{code[at + 1..]}") == rejected(reason)
    }
  })
}

test "a code with a stray choice or two answers is rejected, and nothing in it is named"
    with scenarios {
  stray = rejected("it has a choice without its repair")
  twice = rejected("it has two answers to one question")
  in_shop(list_with_choices, () => {
    expect run_command("decode 3T2NKX") == stray
    expect run_command("decode {model_code([15], [])}") == stray
    expect run_command("decode {model_code([2], [15])}") == stray
    expect run_command("decode {model_code([2, 15], [15])}") == stray
    expect run_command("decode {model_code([2, 13], [14])}") == stray
    expect run_command("decode {model_code([2, 15, 16], [])}") == twice
    expect run_command("decode {model_code([2, 17], [2, 17, 18])}") == twice
    expect run_command("decode {model_code([2, 19], [])}")
      == rejected("repair 19 isn't in the list")
  })
}

test "an unlisted number and two answers are rejected, wherever the lines stand" with scenarios {
  in_shop(interleaved_list, () => {
    expect run_command("decode T5R2PL") == rejected("repair 21 isn't in the list")
    expect run_command("decode 23T33X7") == rejected("it has two answers to one question")
  })
}
