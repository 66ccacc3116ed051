// The workshop's side: from a ticket code to the repairs in plain words.
import ./catalog { Catalog, is_one_line }
import ./order { RepairNumber }
import ./ticket

// The descriptions of the repairs that each shoe needs.
pub data Work { left: List<Text>, right: List<Text> }

pub type CodeProblem = invalid(ticket.Rejection) | unlisted_repair(RepairNumber)

// No message says what the code may have been meant to be.
pub fn CodeProblem.message(self) -> Text {
  match self {
    :invalid(:unknown_character(position)) => "character {position} is never used in a code"
    :invalid(:too_short) => "it's too short"
    :invalid(:failed_check) => "its check characters don't match the rest"
    :invalid(:not_an_order) => "it doesn't stand for any order"
    :unlisted_repair(number) => "repair {number} isn't in the list"
  }
}

pub fn work_for(shop: Catalog, code: Str) -> Work {
  // Work is shown only for a valid code, and each shoe gets the repairs that the code has for it.
  claim if succeeds {
    describes(shop, ticket.decode(code).repairs_on(:left), result.left)
      and describes(shop, ticket.decode(code).repairs_on(:right), result.right)
  }

  // A valid code is never turned away while its repairs are in the list.
  claim if ticket.decode(code) returns order {
    succeeds == every job in order.jobs { shop.repair(job.repair) is not none }
  }

  order = ticket.decode(code) catch rejection { fail CodeProblem.invalid(rejection) }
  Work {
    left: descriptions_of(shop, order.repairs_on(:left)),
    right: descriptions_of(shop, order.repairs_on(:right)),
  }
}

pub spec fn describes(shop: Catalog, numbers: [RepairNumber], descriptions: [Text]) -> Bool {
  descriptions.size == numbers.size and every i, number in numbers {
    shop.repair(number) is some(repair) and repair.description == descriptions[i]
  }
}

fn descriptions_of(shop: Catalog, numbers: [RepairNumber]) -> List<Text> {
  claim succeeds == every number in numbers { shop.repair(number) is not none }
  claim if succeeds { describes(shop, numbers, result) }

  var descriptions = List<Text>()
  for number in numbers {
    repair = shop.repair(number) else fail CodeProblem.unlisted_repair(number)
    descriptions.push(repair.description)
  }

  descriptions
}

pub fn Work.in_words(self) -> Text {
  // Each shoe's repairs are under that shoe's heading, and there's nothing else.
  claim if are_lines(@left) and are_lines(@right) {
    result.parts('\n') == section("Left shoe:", @left) + section("Right shoe:", @right) + [""]
  }

  proof if are_lines(@left) and are_lines(@right) {
    lines_read_back(section("Left shoe:", @left) + section("Right shoe:", @right))
  }

  shoe_in_words("Left", @left) + shoe_in_words("Right", @right)
}

fn shoe_in_words(side: Str, descriptions: [Text]) -> Text {
  claim result == ended(section("{side} shoe:", descriptions))

  if descriptions.is_empty() { return "{side} shoe: no repairs\n" }

  var text = "{side} shoe:\n"
  for at, description in descriptions {
    invariant text
      == "{side} shoe:\n".bytes + ended(descriptions[..at].map(done => "  - " + done.bytes))

    text.add("  - {description}\n")
  }

  text
}

pub spec fn are_lines(descriptions: [Text]) -> Bool {
  every description in descriptions { is_one_line(description) }
}

// The lines that one shoe gets.
pub spec fn section(heading: [u8], descriptions: [Text]) -> [[u8]] {
  if descriptions.is_empty() { return [heading + " no repairs"] }
  [heading] + descriptions.map(description => "  - " + description.bytes)
}

// Joins lines into text, with a line break after each.
spec fn ended(lines: [[u8]]) -> [u8] { lines.flat_map(line => line + ['\n']) }

proof fn lines_read_back(lines: [[u8]]) {
  require every line in lines { not line.has('\n') }
  claim ended(lines).parts('\n') == lines + [""]

  if lines.size > 0 {
    lines_read_back(lines[1..])
    prove ended(lines) == lines[0] + ['\n'] + ended(lines[1..])
  }
}
