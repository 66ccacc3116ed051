// The shop's list, in which each line is a repair, like `2 sole: new sole`, or a choice for one,
// like `choice 15 sole, material: leather`.
part catalog_choices, specs/catalog, theorems/catalog, lemmas/catalog

import unicode
import ./order { ItemNumber }

// These tell a reader which kind of item a number is. One that may be either is an ItemNumber.
pub type RepairNumber = ItemNumber
pub type ChoiceNumber = ItemNumber

// The clerk types the name, and the workshop reads the description.
pub data Repair { name: Text, description: Text }

pub type Catalog {
  repairs: Map<RepairNumber, Repair> = Map(),
  by_repair_name: Map<Text, RepairNumber> = Map(),
  by_description: Map<Text, RepairNumber> = Map(),
  pub readonly choices: Map<ChoiceNumber, Choice> = Map(),
  by_choice_name: Map<(RepairNumber, Text), ChoiceNumber> = Map(),

  // Each repair's questions, and the lowest choice number of each.
  questions: Map<RepairNumber, Map<Text, ChoiceNumber>> = Map(),
}
  // A name leads to the repair of that name.
  claim every key, number in @by_repair_name {
    @repairs.get(number) is some(repair) and unicode.name_key(repair.name) == key
  }

  // Every repair can be found by its name.
  claim every number, repair in @repairs {
    @by_repair_name.get(unicode.name_key(repair.name)) == number
  }

  // The same goes for descriptions, so no two repairs share one, even in another case.
  claim every key, number in @by_description {
    @repairs.get(number) is some(repair) and unicode.name_key(repair.description) == key
  }

  claim every number, repair in @repairs {
    @by_description.get(unicode.name_key(repair.description)) == number
  }

  // A description can't start a line of its own, such as a false heading.
  claim every _, repair in @repairs { has_no_control_bytes(repair.description) }
  claim every _, choice in @choices {
    has_no_control_bytes(choice.question) and has_no_control_bytes(choice.name)
  }

  // A choice is for a listed repair, and no number stands for both a repair and a choice.
  claim every number, choice in @choices {
    @repairs.has(choice.repair) and not @repairs.has(number)
  }

  // A repair and a name lead to that repair's choice of that name, and every choice can be found
  // so.
  claim every key, number in @by_choice_name {
    @choices.get(number) is some(choice) and (choice.repair, unicode.name_key(choice.name)) == key
  }

  claim every number, choice in @choices {
    @by_choice_name.get((choice.repair, unicode.name_key(choice.name))) == number
  }

  // A question leads to one of its own choices, and it has no lower one.
  claim every repair, questions in @questions {
    every key, number in questions {
      @choices.get(number) is some(choice) and choice.question_answered() == (repair, key)
    }
  }

  claim every number, choice in @choices {
    (repair, key) = choice.question_answered()
    @questions.get(repair) is some(questions)
      and questions.get(key) is some(lowest)
      and lowest <= number
  }

pub table LineProblem    | message: Str {
  inner_line_break       | "it has a line break inside it, such as a lone CR, but lines have to end with LF or CR LF"
  malformed_repair       | "expected a number, a name, a colon and a description, as in \"1 heel: new heel\""
  bad_repair_number      | "a repair's number has to be a whole number from 1 to 9223372036854775807"
  comma_in_repair_name   | "a name can't have a comma, since commas separate the repairs in an order"
  unprintable_repair     | "a name or a description can't have a control character"
  repeated_repair_number | "an earlier repair has the same number"
  repeated_repair_name   | "an earlier repair has the same name"
  repeated_description   | "an earlier repair has the same description"
  malformed_choice       | "expected a choice, as in \"choice 15 sole, material: leather\""
  bad_choice_number      | "a choice's number has to be a whole number from 1 to 9223372036854775807"
  separator_in_choice    | "a question or a choice's name can't have a comma or a colon"
  unprintable_choice     | "a question or a choice's name can't have a control character"
  no_such_repair         | "no repair above this choice has that name"
  repeated_choice_number | "an earlier choice has the same number"
  repeated_choice_name   | "an earlier choice for that repair has the same name"
}

pub type InvalidList = bad_line(line_number: Int, problem: LineProblem) | no_repairs

pub fn parse(text: Str) -> Catalog {
  // Each line's repair or choice is there, under that line's number, and there are no others.
  claim if succeeds { result.has_just(lines_of(text)) }

  // Rule 8: no line is hidden inside another, not even in a comment.
  claim if succeeds {
    every line in lines_of(text) { not hides_a_line(unicode.trim(line)) }
  }

  // A list is accepted if it keeps the rules, and otherwise its first bad line is named.
  claim succeeds == is_valid(lines_of(text))
  claim if fails :no_repairs {
    every line in lines_of(text) { is_skipped(line) }
  }

  claim if fails :bad_line(number, _) { is_first_bad_line(lines_of(text), number) }

  var catalog = Catalog {}
  lines = text.trim_prefix("\u{FEFF}").lines()
  for index in 0..lines.size {
    invariant catalog.has_just(lines[..index])
    invariant every at in 0..index { is_sound(lines, at) }
    invariant catalog.repairs.is_empty() == every line in lines[..index] { is_skipped(line) }

    catalog.add_line(lines, index) catch problem { fail InvalidList.bad_line(index + 1, problem) }
  }

  if catalog.repairs.is_empty() { fail InvalidList.no_repairs }
  catalog
}

// Adds the line's repair or choice, if it has one. The other lines are passed only for the claims.
// It's inline to save a call for each line of a long list.
inline fn Catalog.add_line(edit self, lines: [Str], at: Int) {
  proved require 0 <= at < lines.size, @has_just(lines[..at])
  claim succeeds == is_sound(lines, at)
  claim if succeeds { @has_just(lines[..at + 1]) }
  claim if succeeds {
    @repairs.is_empty() == (old @repairs.is_empty() and is_skipped(lines[at]))
  }

  line = unicode.trim(lines[at])
  if has_break_other_than_lf(line) { fail LineProblem.inner_line_break }

  // The claims compare this line with all those above it, but the code asks only the catalog. Each
  // lemma shows, for one kind of line, that those come to the same thing.
  if line.is_empty() or line.starts_with("#") {
    proof a_skipped_line_keeps_up(self, lines, at)
  } else if is_choice_line(line) {
    choice = parse_choice(line)
    proof a_choice_line_keeps_up(self, lines, at, choice)
    @add_choice(choice)
  } else {
    (number, repair) = parse_repair(line)
    proof a_repair_line_keeps_up(self, lines, at, number, repair)
    @add_repair(number, repair)
  }
}

fn has_break_other_than_lf(line: Str) -> Bool {
  claim result == hides_a_line(line)

  line.chars.any(c => c is '\r' | '\u{B}' | '\u{C}' | '\u{85}' | '\u{2028}' | '\u{2029}')
}

const blanks = ascii_set(" \t")

// Splits `NUMBER NAME: DESCRIPTION` into its three parts. Only the number can be empty.
fn split_line(line: Str) -> (Str, Str, Str)? {
  (head, some(tail)) = line.cut(':') else return none
  number_end = try head.find_in(blanks)
  name = unicode.trim(head[number_end..])
  description = unicode.trim(tail)
  if name.is_empty() or description.is_empty() { return none }

  (head[..number_end], name, description)
}

fn parse_number(digits: Str) -> ItemNumber? { ItemNumber.of(try digits.parse_digits(10)) }

fn parse_repair(line: Str) -> (RepairNumber, Repair) {
  claim succeeds == (repair_in(line) is some(entry) and entry.is_allowed())
  claim if succeeds {
    repair_in(line) is some(entry) and entry.matches(result.0, result.1)
  }

  (digits, name, description) = split_line(line) else fail LineProblem.malformed_repair
  number = parse_number(digits) else fail LineProblem.bad_repair_number
  if name.has(',') { fail LineProblem.comma_in_repair_name }
  if not is_printable(name) or not is_printable(description) { fail LineProblem.unprintable_repair }

  (number, Repair { name, description })
}

fn is_printable(text: Str) -> Bool {
  claim if result { has_no_control_bytes(text) }

  // A control byte would be a control character.
  prove every at in 0..text.size {
    if text[at] < ' ' { utf8_chars(text).has(Int(text[at])) }
  } by {
    if text[at] < ' ' { ascii_byte_is_a_character(text, at) }
  }

  not text.chars.any(c => c.is_unsafe_to_print())
}

fn Catalog.add_repair(edit self, number: RepairNumber, take repair: Repair) {
  proved require has_no_control_bytes(repair.description)
  claim succeeds == (old self).has_room_for_repair(number, repair)
  claim if succeeds { @adds_repair_to(old self, number, repair) }

  name = unicode.name_key(repair.name)
  description = unicode.name_key(repair.description)
  if @repairs.has(number) { fail LineProblem.repeated_repair_number }
  if @choices.has(number) { fail LineProblem.repeated_choice_number }
  if @by_repair_name.has(name) { fail LineProblem.repeated_repair_name }
  if @by_description.has(description) { fail LineProblem.repeated_description }

  @by_repair_name[name] = number
  @by_description[description] = number
  @repairs[number] = repair
}

// Ignores case, and spaces around the name.
pub fn Catalog.repair_number(self, name: Str) -> RepairNumber? {
  // A name is found exactly when a repair has it, and it leads to that repair.
  claim every number: RepairNumber { (result == number) == @is_repair_called(number, name) }
  claim result == @repair_called(name)

  @by_repair_name.get(unicode.name_key(name))
}

// Returns none for a choice's number, or one that isn't listed.
pub fn Catalog.repair(self, number: ItemNumber) -> read Repair? { @repairs.get(number) }

// Shows every repair with its choices under it, in the file's order.
pub fn Catalog.listing(self) -> Text {
  var choice_rows = Map<RepairNumber, List<List<Text>>>()
  for number, choice in @choices {
    edit under_repair = choice_rows.get_or_insert(choice.repair, [])
    under_repair.push(["{number}", "  {choice.question}:", choice.name])
  }

  var rows = List<List<Text>>()
  for number, repair in @repairs {
    rows.push(["{number}", repair.name, repair.description])
    if choice_rows.swap_remove(number) is some(under_repair) { rows.append(under_repair) }
  }

  unicode.format_table(rows, [:right])
}
