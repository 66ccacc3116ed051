// Runs the real main on a simulated machine, and compares its commands with the model. The examples
// for each command are in commands/.
import server/scenarios { CommandResult, run_command }
import ./model { ModelChoice, ModelShop, model_code }

// Runs the scene in a folder whose repairs.txt holds this list.
pub fn in_shop(list: [u8], scene: fn()) {
  scenarios.run(main, autostart: false, files: [("repairs.txt", list)], scene)
}

pub fn printed(stdout: Str) -> CommandResult { CommandResult { stdout } }

// A run that fails prints nothing on standard output.
pub fn failed(exit_code: u8, message: Str) -> CommandResult {
  CommandResult { exit_code, stderr: "repair-ticket: {message}\n" }
}

pub fn rejected(reason: Str) -> CommandResult { failed(1, "code rejected: {reason}") }

test "the help needs no list" with scenarios {
  command = each("decode --help", "decode -h", "help decode")
  scenarios.run(main, autostart: false, () => {
    expect run_command(command) == printed(
      "usage: repair-ticket decode [options] CODE\n"
        + "print the order that a code stands for\n"
        + "  -f, --repairs FILE  the shop's list of repairs (default: repairs.txt)\n"
        + "  --together          show the work that both shoes get only once\n"
        + "  -h, --help\n"
    )
  })
}

// This is enough for a prefix of three characters.
const largest_model_number = 200
type ModelNumber = Int where 1 <= it <= largest_model_number
type ModelOption = left | right | both

test "both commands match the model" (
  first: (ModelNumber, ModelOption),
  others: List<(ModelNumber, ModelOption)>,
) with scenarios {
  var arguments = "encode", left = List<Int>(), right = List<Int>()
  for number, option in Map.of_pairs(others + [first]) {
    arguments.add(" --{option.name} r{number}")
    if option is not :right { left.push(number) }
    if option is not :left { right.push(number) }
  }

  model = ModelShop { repairs: List.filled_by(largest_model_number, at => at + 1), choices: [] }
  code = model_code(left, right)
  words = model.words(left, right) else panic("an order with no choices can be read")
  in_shop(model.list(), () => {
    expect run_command(arguments) == printed("{code}\n")
    expect run_command("decode {code}") == printed(words)
  })
}

// Tries the code that holds these numbers, and the order that names them.
fn ModelShop.check(self, shop: Catalog, left: [Int], right: [Int]) {
  code = model_code(left, right)
  undecided = Encode { left: @typed(left), right: @typed(right), both: [], undecided: true }
  words = @words(left, right) else {
    expect decode(shop, code, together: false) fails Failure { exit_code: 1, .. }
    expect decode(shop, code, together: true) fails Failure { exit_code: 1, .. }
    expect encode(shop, undecided) fails Failure { exit_code: 1, .. }
    return
  }

  expect decode(shop, code, together: false) == words
  expect decode(shop, code, together: true) == @words_together(left, right)
  expect encode(shop, undecided) == "{code}\n"

  decided = Encode { ..undecided, undecided: false }
  if words.contains("(not given)") {
    expect encode(shop, decided) fails Failure { exit_code: 1, .. }
  } else {
    expect encode(shop, decided) == "{code}\n"
  }
}

test "of all the codes for a small list, just those that encode writes are accepted" {
  model = ModelShop {
    repairs: [5, 2],
    choices: [
      ModelChoice { number: 6, repair: 2, question: "Color" },
      ModelChoice { number: 3, repair: 2, question: "material" },
      ModelChoice { number: 1, repair: 2, question: "color" },
      ModelChoice { number: 4, repair: 5, question: "color" },
    ],
  }

  shop = catalog.parse(model.list())
  var subsets: List<List<Int>> = [[]]
  for number in 1..=6 { subsets += subsets.map(subset => subset + [number]) }

  for left in subsets {
    for right in subsets {
      if left.size + right.size > 0 { model.check(shop, left, right) }
    }
  }
}

type ModelQuestion = Int where 0 <= it < 4

test "choices match the model, whatever their numbers" (
  first: ModelNumber,
  lines: List<(ModelNumber, (u8, ModelQuestion)?, ModelOption?)>,
) {
  var model = ModelShop { repairs: [first], choices: [] }
  var left: List<Int> = [first], right: List<Int> = [first]
  for (number, asked, option) in lines {
    if model.repairs.has(number) or model.choices.any(c => c.number == number) { continue }

    if asked is some((at, question)) {
      repair = model.repairs[at % model.repairs.size]
      model.choices.push(ModelChoice { number, repair, question: ["a", "A", "b", "c"][question] })
    } else {
      model.repairs.push(number)
    }

    // Most random orders are refused, so each is tried, and only one that reads is built on.
    more_left = if option is some(:left | :both) { left + [number] } else { left }
    more_right = if option is some(:right | :both) { right + [number] } else { right }
    model.check(catalog.parse(model.list()), more_left, more_right)
    if model.shoe_words(more_left) is not none { left = more_left }
    if model.shoe_words(more_right) is not none { right = more_right }
  }
}
