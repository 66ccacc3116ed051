// The shop's list of repairs, in which each line is like `1 heel: new heel`.
part catalog_rules, catalog_proofs

import unicode
import ./order { RepairNumber }

// The clerk types the name, and the workshop reads the description.
pub data Repair { name: Text, description: Text }

pub type Catalog {
  repairs: Map<RepairNumber, Repair> = Map(),
  by_name: Map<Text, RepairNumber> = Map(),
  by_description: Map<Text, RepairNumber> = Map(),
}
  // A name leads to the repair of that name.
  claim every key, number in @by_name {
    @repairs.get(number) is some(repair) and unicode.name_key(repair.name) == key
  }

  // Every repair can be found by its name.
  claim every number, repair in @repairs { @by_name.get(unicode.name_key(repair.name)) == number }

  // The same goes for descriptions, so no two repairs share one, even in another case.
  claim every key, number in @by_description {
    @repairs.get(number) is some(repair) and unicode.name_key(repair.description) == key
  }

  claim every number, repair in @repairs {
    @by_description.get(unicode.name_key(repair.description)) == number
  }

  // A description can't start a line of its own, such as a false heading.
  claim every _, repair in @repairs { is_one_line(repair.description) }

pub spec fn is_one_line(text: [u8]) -> Bool {
  every byte in text { byte >= ' ' }
}

pub table LineProblem  | message: Str {
  malformed            | "expected a number, a name, a colon and a description, as in \"1 heel: new heel\""
  bad_number           | "a repair's number has to be a whole number from 1 to 9223372036854775807"
  comma_in_name        | "a name can't have a comma, since commas separate the repairs in an order"
  unprintable          | "a name or a description can't have a control character"
  repeated_number      | "an earlier repair has the same number"
  repeated_name        | "an earlier repair has the same name"
  repeated_description | "an earlier repair has the same description"
}

pub type InvalidList = bad_line(line_number: Int, problem: LineProblem) | no_repairs

pub fn parse(text: Str) -> Catalog {
  // Each line's repair is there, under that line's number, and there are no others.
  claim if succeeds { result.has_just(lines_of(text)) }

  // A list is accepted if it keeps the rules, and otherwise its first bad line is named.
  claim succeeds == is_valid(lines_of(text))
  claim if fails :no_repairs {
    every line in lines_of(text) { is_skipped(line) }
  }

  claim if fails :bad_line(number, _) { is_first_bad_line(lines_of(text), number) }

  var catalog = Catalog {}
  lines = text.trim_prefix("\u{FEFF}").lines()
  for index, untrimmed in lines {
    invariant catalog.has_just(lines[..index])
    invariant every at in 0..index { is_sound(lines, at) }
    invariant catalog.repairs.is_empty() == every line in lines[..index] { is_skipped(line) }

    line = unicode.trim(untrimmed)
    if line.is_empty() or line.starts_with("#") {
      // Skipping the line loses no repair.
      prove entry_in(line) is none
      continue
    }

    {
      (number, repair) = parse_line(line)
      proof room_means_no_clash(catalog, lines, index, number, repair)
      catalog.add(number, repair)
    } catch problem {
      prove not is_sound(lines, index)
      fail InvalidList.bad_line(index + 1, problem)
    }
  }

  if catalog.repairs.is_empty() { fail InvalidList.no_repairs }
  catalog
}

const blanks = ascii_set(" \t")

fn parse_line(line: Str) -> (RepairNumber, Repair) {
  claim succeeds == (entry_in(line) is some(entry) and entry.is_allowed())
  claim if succeeds {
    entry_in(line) is some(entry) and entry.matches(result.0, result.1)
  }

  (head, some(tail)) = line.cut(':') else fail LineProblem.malformed
  number_end = head.find_in(blanks) else fail LineProblem.malformed
  name = unicode.trim(head[number_end..])
  description = unicode.trim(tail)
  if name.is_empty() or description.is_empty() { fail LineProblem.malformed }

  value = head[..number_end].parse_digits(10) else fail LineProblem.bad_number
  number = RepairNumber.of(value) else fail LineProblem.bad_number
  if name.has(',') { fail LineProblem.comma_in_name }
  if not is_printable(name) or not is_printable(description) { fail LineProblem.unprintable }

  (number, Repair { name, description })
}

fn is_printable(text: Str) -> Bool {
  claim if result { is_one_line(text) }

  // A control byte would be a control character.
  prove every at in 0..text.size {
    if text[at] < ' ' { utf8_chars(text).has(Int(text[at])) }
  } by {
    if text[at] < ' ' { ascii_byte_is_a_character(text, at) }
  }

  not text.chars.any(c => c.is_unsafe_to_print())
}

fn Catalog.add(edit self, number: RepairNumber, take repair: Repair) {
  proved require is_one_line(repair.description)
  claim succeeds == (old self).has_room_for(number, repair)
  claim if succeeds {
    @repair(number) == repair and every other: RepairNumber {
      other == number or @repair(other) == (old self).repair(other)
    }
  }

  name = unicode.name_key(repair.name)
  description = unicode.name_key(repair.description)
  if @repairs.has(number) { fail LineProblem.repeated_number }
  if @by_name.has(name) { fail LineProblem.repeated_name }
  if @by_description.has(description) { fail LineProblem.repeated_description }

  @by_name[name] = number
  @by_description[description] = number
  @repairs[number] = repair
}

// Ignores case, and spaces around the name.
pub fn Catalog.number_of(self, name: Str) -> RepairNumber? {
  // A name is found exactly when a repair has it, and it leads to that repair.
  claim every number: RepairNumber { (result == number) == @is_called(number, name) }

  @by_name.get(unicode.name_key(name))
}

pub spec fn Catalog.is_called(self, number: RepairNumber, name: Str) -> Bool {
  @repair(number) is some(repair) and unicode.name_key(repair.name) == unicode.name_key(name)
}

pub fn Catalog.repair(self, number: RepairNumber) -> read Repair? { @repairs.get(number) }

// From the file to the lookups: a line's name leads to that line's repair.
pub proof fn a_listed_repair_is_found(text: Str, at: Int) {
  require 0 <= at < lines_of(text).size
  claim if parse(text) returns catalog
      and entry_in(unicode.trim(lines_of(text)[at])) is some(entry) {
    catalog.number_of(entry.name) is some(number)
      and catalog.repair(number) is some(repair)
      and entry.matches(number, repair)
  }
}

// And a number never leads to a repair that the file doesn't give it.
pub proof fn a_found_repair_is_listed(text: Str, number: RepairNumber) {
  claim if parse(text) returns catalog and catalog.repair(number) is some(repair) {
    any line in lines_of(text) {
      entry_in(unicode.trim(line)) is some(entry) and entry.matches(number, repair)
    }
  }
}

// Shows every repair, in the file's order.
pub fn Catalog.listing(self) -> Text {
  var rows = List<List<Text>>()
  for number, repair in @repairs { rows.push(["{number}", repair.name, repair.description]) }
  unicode.format_table(rows, [:right])
}
