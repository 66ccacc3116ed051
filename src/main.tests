// These tests run the real main on a simulated machine.
import server/scenarios { CommandResult, run_command, write_file }
import ./model { ModelChoice, ModelShop, model_code }
import ./commands/shop_lists {
  interleaved_list, list_with_choices, list_without_choices, sample_list, sample_list_with_choices,
}

// Runs the scene in a folder whose repairs.txt holds this list.
pub fn in_shop(list: [u8], scene: fn()) {
  scenarios.run(main, autostart: false, files: [("repairs.txt", list)], scene)
}

pub fn printed(stdout: Str) -> CommandResult { CommandResult { stdout } }

// A run that fails prints nothing on standard output.
pub fn failed(exit_code: u8, message: Str) -> CommandResult {
  CommandResult { exit_code, stderr: "repair-ticket: {message}\n" }
}

pub fn rejected(reason: Str) -> CommandResult { failed(1, "code rejected: {reason}") }

test "the help needs no list" with scenarios {
  command = each("decode --help", "decode -h", "help decode")
  scenarios.run(main, autostart: false, () => {
    expect run_command(command) == printed(
      "usage: repair-ticket decode [options] CODE\n"
        + "print the order that a code stands for\n"
        + "  -f, --repairs FILE  the shop's list of repairs (default: repairs.txt)\n"
        + "  --together          show the work that both shoes get only once\n"
        + "  -h, --help\n"
    )
  })
}

test "a code is shown in plain words, shoe by shoe" with scenarios {
  in_shop(list_without_choices, () => {
    expect run_command("decode 2334N")
      == printed("Left shoe:\n  - new heel\nRight shoe:\n  - new sole\n  - stitching\n")
    expect run_command("decode rrh3d")
      == printed("Left shoe:\n  - dye black\nRight shoe:\n  - dye black\n")
    expect run_command("decode 227")
      == printed("Left shoe:\n  - new heel\nRight shoe: no repairs\n")
    expect run_command("decode 338")
      == printed("Left shoe: no repairs\nRight shoe:\n  - new heel\n")
  })
}

test "a bad code shows no repairs" with scenarios {
  in_shop(list_without_choices, () => {
    for slip in ["2434N", "2334M", "3234N", "2343N", "233N4"] {
      expect run_command("decode {slip}") == rejected("its check characters don't match the rest")
    }

    expect run_command("decode Z334N") == rejected("character 1 is never used in a code")
    expect run_command("decode -RH3D") == rejected("character 1 is never used in a code")
    expect run_command("decode '233 4N'") == rejected("character 4 is never used in a code")
    expect run_command("decode ''") == rejected("it's too short")
    expect run_command("decode RR2") == rejected("it doesn't stand for any order")
  })
}

test "a wrong character that makes a code look like an option shows no repairs" with scenarios {
  in_shop(list_without_choices, () => {
    // These are "hhn" and "rf7f", with a dash for the first character.
    expect run_command("decode -hn") == rejected("character 1 is never used in a code")
    expect run_command("decode -f7f") == failed(
      2,
      "an argument that starts with -f could be that option or an operand. "
        + "Put a space before the option's value, or -- before the operand (see --help)",
    )
  })
}

// No claim covers the messages, where a guess at the code could get out.
test "no wrong character gets a hint of the right one" with scenarios {
  code = "2334N"
  at = each(0..code.size)
  in_shop(list_without_choices, () => {
    for wrong in "23456789CDFHJKLMNPRTVWX01OSZ-".chars {
      if wrong == Char(code[at]) { continue }

      reason = if wrong is '0' | '1' | 'O' | 'S' | 'Z' | '-' {
        "character {at + 1} is never used in a code"
      } else {
        "its check characters don't match the rest"
      }

      expect run_command("decode {code[..at]}{wrong}{code[at + 1..]}") == rejected(reason)
    }
  })
}

// This is enough for a prefix of three characters.
const largest_model_number = 200
type ModelNumber = Int where 1 <= it <= largest_model_number
type ModelOption = left | right | both

test "both commands match the model" (
  first: (ModelNumber, ModelOption),
  others: List<(ModelNumber, ModelOption)>,
) with scenarios {
  var arguments = "encode", left = List<Int>(), right = List<Int>()
  for number, option in Map.of_pairs(others + [first]) {
    arguments.add(" --{option.name} r{number}")
    if option is not :right { left.push(number) }
    if option is not :left { right.push(number) }
  }

  model = ModelShop { repairs: List.filled_by(largest_model_number, at => at + 1), choices: [] }
  code = model_code(left, right)
  words = model.words(left, right) else panic("an order with no choices can be read")
  in_shop(model.list(), () => {
    expect run_command(arguments) == printed("{code}\n")
    expect run_command("decode {code}") == printed(words)
  })
}

test "an unlisted number and two answers are rejected, wherever the lines stand" with scenarios {
  in_shop(interleaved_list, () => {
    expect run_command("decode T5R2PL") == rejected("repair 21 isn't in the list")
    expect run_command("decode 23T33X7") == rejected("it has two answers to one question")
  })
}

test "with --together, several repairs can differ at once" with scenarios {
  sole = "  - new sole\n      material: rubber\n      color"
  dye = "  - dye the leather\n      color"
  in_shop(interleaved_list, () => {
    expect run_command("decode --together 44RP7232XV") == printed(
      "Both shoes:\n  - new heel\nLeft shoe:\n{sole}: black\n{dye}: black\n"
        + "Right shoe:\n{sole}: natural\n{dye} (not given)\n"
    )
  })
}

test "each choice is shown under its repair, on its shoe" with scenarios {
  in_shop(list_with_choices, () => {
    expect run_command("decode 24RK47754T") == printed(
      "Left shoe:\n  - new heel\n  - new sole\n      material: rubber\n      color: natural\n"
        + "  - dye the leather\n      color: dark brown\n"
        + "Right shoe:\n  - new sole\n      material: rubber\n      color: natural\n"
        + "  - dye the leather\n      color: black\n"
    )
  })
}

test "a code with a stray choice or two answers is rejected, and nothing in it is named"
    with scenarios {
  stray = rejected("it has a choice without its repair")
  twice = rejected("it has two answers to one question")
  in_shop(list_with_choices, () => {
    expect run_command("decode 3T2NKX") == stray
    expect run_command("decode {model_code([15], [])}") == stray
    expect run_command("decode {model_code([2], [15])}") == stray
    expect run_command("decode {model_code([2, 15], [15])}") == stray
    expect run_command("decode {model_code([2, 13], [14])}") == stray
    expect run_command("decode {model_code([2, 15, 16], [])}") == twice
    expect run_command("decode {model_code([2, 17], [2, 17, 18])}") == twice
    expect run_command("decode {model_code([2, 19], [])}")
      == rejected("repair 19 isn't in the list")
  })
}

const list_with_polish = concat([sample_list_with_choices, "6 polish: clean and polish\n"])

test "--together shows the work that both shoes get once, and then the rest" with scenarios {
  sole = "  - new sole\n      material: rubber\n      color: black\n"
  in_shop(list_with_polish, () => {
    expect run_command("decode --together 24T747K")
      == printed("Both shoes:\n{sole}Left shoe:\n  - new heel\n")
    expect run_command("decode 24T747K")
      == printed("Left shoe:\n  - new heel\n{sole}Right shoe:\n{sole}")
    expect run_command("decode --together 4LN5")
      == printed("Both shoes:\n  - new heel\n  - clean and polish\n")
    expect run_command("decode 423cr6286vj --together") == printed(
      "Both shoes:\n  - new heel\n  - clean and polish\n"
        + "Left shoe:\n  - new sole\n      material: leather\n      color: natural\n"
        + "Right shoe:\n  - stitching\n  - dye the leather\n      color: dark brown\n"
    )

    expect run_command("decode --together 73RL4PV") == printed(
      "Both shoes:\n  - new sole\n      material: leather\n      color (not given)\n"
        + "  - dye the leather\n      color (not given)\n"
        + "Right shoe:\n  - stitching\n"
    )
  })
}

test "with --together, a shoe that gets no work still says so" with scenarios {
  in_shop(list_with_polish, () => {
    expect run_command("decode --together 3T3KH3") == printed(
      "Left shoe: no repairs\nRight shoe:\n  - new heel\n  - dye the leather\n      color: black\n"
    )

    expect run_command("decode --together 227")
      == printed("Left shoe:\n  - new heel\nRight shoe: no repairs\n")
  })
}

test "with --together, a repair whose answers differ stays whole under each shoe" with scenarios {
  sole = "  - new sole\n      material: rubber\n      color"
  in_shop(list_with_polish, () => {
    expect run_command("decode --together {model_code([1, 2, 16, 17], [1, 2, 16, 18])}") == printed(
      "Both shoes:\n  - new heel\nLeft shoe:\n{sole}: black\nRight shoe:\n{sole}: natural\n"
    )

    expect run_command("decode --together {model_code([2, 16], [2, 16, 17])}")
      == printed("Left shoe:\n{sole} (not given)\nRight shoe:\n{sole}: black\n")
  })
}

test "--together doesn't depend on which options the clerk used" with scenarios {
  order =
    each("-b heel,dye:black", "-l heel,dye:black -r DYE:Black,heel", "-r heel -b dye:black -l heel")
  in_shop(list_with_polish, () => {
    code = run_command("encode {order}").stdout
    expect run_command("decode --together {code.trim()}")
      == printed("Both shoes:\n  - new heel\n  - dye the leather\n      color: black\n")
  })
}

test "with --together, a bad code is rejected for the same reason as without" with scenarios {
  in_shop(list_with_polish, () => {
    for (code, reason) in [
      ("24T477K", "its check characters don't match the rest"),
      ("4TMKD", "it has a choice without its repair"),
      ("{model_code([2, 15, 16], [2, 15, 16])}", "it has two answers to one question"),
      ("{model_code([1, 4], [1, 4])}", "repair 4 isn't in the list"),
      ("RR2", "it doesn't stand for any order"),
      ("''", "it's too short"),
      // The option has no short form, so this is a code.
      ("-t", "character 1 is never used in a code"),
    ] {
      expect run_command("decode {code}") == rejected(reason)
      expect run_command("decode --together {code}") == rejected(reason)
      expect run_command("decode {code} --together") == rejected(reason)
    }
  })
}

// Tries the code that holds these numbers, and the order that names them.
fn ModelShop.check(self, shop: Catalog, left: [Int], right: [Int]) {
  code = model_code(left, right)
  undecided = Encode { left: @typed(left), right: @typed(right), both: [], undecided: true }
  words = @words(left, right) else {
    expect decode(shop, code, together: false) fails Failure { exit_code: 1, .. }
    expect decode(shop, code, together: true) fails Failure { exit_code: 1, .. }
    expect encode(shop, undecided) fails Failure { exit_code: 1, .. }
    return
  }

  expect decode(shop, code, together: false) == words
  expect decode(shop, code, together: true) == @words_together(left, right)
  expect encode(shop, undecided) == "{code}\n"

  decided = Encode { ..undecided, undecided: false }
  if words.contains("(not given)") {
    expect encode(shop, decided) fails Failure { exit_code: 1, .. }
  } else {
    expect encode(shop, decided) == "{code}\n"
  }
}

test "of all the codes for a small list, just those that encode writes are accepted" {
  model = ModelShop {
    repairs: [5, 2],
    choices: [
      ModelChoice { number: 6, repair: 2, question: "Color" },
      ModelChoice { number: 3, repair: 2, question: "material" },
      ModelChoice { number: 1, repair: 2, question: "color" },
      ModelChoice { number: 4, repair: 5, question: "color" },
    ],
  }

  shop = catalog.parse(model.list())
  var subsets: List<List<Int>> = [[]]
  for number in 1..=6 { subsets += subsets.map(subset => subset + [number]) }

  for left in subsets {
    for right in subsets {
      if left.size + right.size > 0 { model.check(shop, left, right) }
    }
  }
}

type ModelQuestion = Int where 0 <= it < 4

test "choices match the model, whatever their numbers" (
  first: ModelNumber,
  lines: List<(ModelNumber, (u8, ModelQuestion)?, ModelOption?)>,
) {
  var model = ModelShop { repairs: [first], choices: [] }
  var left: List<Int> = [first], right: List<Int> = [first]
  for (number, asked, option) in lines {
    if model.repairs.has(number) or model.choices.any(c => c.number == number) { continue }

    if asked is some((at, question)) {
      repair = model.repairs[at % model.repairs.size]
      model.choices.push(ModelChoice { number, repair, question: ["a", "A", "b", "c"][question] })
    } else {
      model.repairs.push(number)
    }

    // Most random orders are refused, so each is tried, and only one that reads is built on.
    more_left = if option is some(:left | :both) { left + [number] } else { left }
    more_right = if option is some(:right | :both) { right + [number] } else { right }
    model.check(catalog.parse(model.list()), more_left, more_right)
    if model.shoe_words(more_left) is not none { left = more_left }
    if model.shoe_words(more_right) is not none { right = more_right }
  }
}
