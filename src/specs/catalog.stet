// What the lines of a list mean (README.md, "The list of repairs"), and what a lookup has to find.
part of catalog

pub spec data RepairEntry { number: Int, name: Text, description: Text }
pub spec data ChoiceEntry { number: Int, repair: Text, question: Text, name: Text }

pub spec fn lines_of(text: Str) -> [Str] { text.trim_prefix("\u{FEFF}").lines() }

// Reads `NUMBER NAME: DESCRIPTION`. This is none for any other line, such as a comment.
pub spec fn repair_in(line: Str) -> RepairEntry? {
  opaque

  colon = try line.find(':')
  space = try line[..colon].bytes.find_where(byte => byte == ' ' or byte == '\t')
  RepairEntry {
    number: try line[..space].parse_digits(10),
    name: unicode.trim(line[space..colon]),
    description: unicode.trim(line[colon + 1..]),
  }
}

// Reads `choice NUMBER REPAIR, QUESTION: NAME`. This is none for any other line.
pub spec fn choice_in(line: Str) -> ChoiceEntry? {
  opaque

  if not line.starts_with("choice ") and not line.starts_with("choice\t") { return none }

  // The rest has the form of a repair's line, with `REPAIR, QUESTION` for its name.
  entry = try repair_in(unicode.trim(line[6..]))
  comma = try entry.name.find(',')
  ChoiceEntry {
    number: entry.number,
    repair: unicode.trim(entry.name[..comma]),
    question: unicode.trim(entry.name[comma + 1..]),
    name: entry.description,
  }
}

pub spec fn RepairEntry.matches(self, number: RepairNumber, repair: Repair) -> Bool {
  @number == number and @name == repair.name and @description == repair.description
}

pub spec fn RepairEntry.is_allowed(self) -> Bool {
  @number >= 1 and is_legible(@name) and is_legible(@description) and not @name.has(',')
}

pub spec fn ChoiceEntry.matches(self, shop: Catalog, number: Int, choice: Choice) -> Bool {
  @number == number
    and shop.is_repair_called(choice.repair, @repair)
    and @question == choice.question
    and @name == choice.name
}

pub spec fn ChoiceEntry.is_allowed(self) -> Bool {
  @number >= 1 and is_name(@question) and is_name(@name)
}

pub spec fn is_name(text: Str) -> Bool {
  is_legible(text) and not text.has(',') and not text.has(':')
}

// This mustn't call `is_printable`, or a slip there would change the spec too.
pub spec fn is_legible(text: Str) -> Bool {
  text.size > 0 and text.chars.all(c => not c.is_unsafe_to_print())
}

pub spec fn Catalog.has_just(self, lines: [Str]) -> Bool {
  @has_just_repairs(lines) and @has_just_choices(lines)
}

pub spec fn Catalog.has_just_repairs(self, lines: [Str]) -> Bool {
  opaque

  has_each_line = every line in lines {
    if repair_in(unicode.trim(line)) is some(entry) {
      @repairs.get(entry.number) is some(repair) and entry.matches(entry.number, repair)
    }
  }

  has_each_line and every number, repair in @repairs {
    any line in lines {
      repair_in(unicode.trim(line)) is some(entry) and entry.matches(number, repair)
    }
  }
}

pub spec fn Catalog.has_just_choices(self, lines: [Str]) -> Bool {
  opaque

  has_each_line = every line in lines {
    if choice_in(unicode.trim(line)) is some(entry) {
      @choices.get(entry.number) is some(choice) and entry.matches(self, entry.number, choice)
    }
  }

  has_each_line and every number, choice in @choices {
    any line in lines {
      choice_in(unicode.trim(line)) is some(entry) and entry.matches(self, number, choice)
    }
  }
}

pub spec fn is_valid(lines: [Str]) -> Bool {
  (every at in 0..lines.size { is_sound(lines, at) }) and any line in lines { not is_skipped(line) }
}

// Lines are numbered from 1.
pub spec fn is_first_bad_line(lines: [Str], number: Int) -> Bool {
  1 <= number <= lines.size
    and not is_sound(lines, number - 1)
    and every at in 0..number - 1 { is_sound(lines, at) }
}

pub spec fn is_sound(lines: [Str], at: Int) -> Bool {
  opaque

  require 0 <= at < lines.size

  line = unicode.trim(lines[at])
  if hides_a_line(line) { return false }
  if is_skipped(lines[at]) { return true }
  if choice_in(line) is some(entry) { return entry.is_allowed() and entry.may_follow(lines[..at]) }
  repair_in(line) is some(entry) and entry.is_allowed() and entry.may_follow(lines[..at])
}

// A list is split only at LF, but an editor may start a new line at any of these too.
pub spec fn hides_a_line(line: Str) -> Bool {
  opaque

  line.chars.any(c => Int(c) is 0x0B | 0x0C | 0x0D | 0x85 | 0x2028 | 0x2029)
}

pub spec fn RepairEntry.may_follow(self, lines: [Str]) -> Bool {
  not any line in lines {
    (repair_in(unicode.trim(line)) is some(other) and @clashes_with(other))
      or (choice_in(unicode.trim(line)) is some(other) and @number == other.number)
  }
}

pub spec fn ChoiceEntry.may_follow(self, lines: [Str]) -> Bool {
  has_its_repair = any line in lines {
    repair_in(unicode.trim(line)) is some(other)
      and unicode.name_key(other.name) == unicode.name_key(@repair)
  }

  has_its_repair and not any line in lines {
    (repair_in(unicode.trim(line)) is some(other) and @number == other.number)
      or (choice_in(unicode.trim(line)) is some(other) and @clashes_with(other))
  }
}

pub spec fn is_skipped(line: Str) -> Bool {
  unicode.trim(line).size == 0 or unicode.trim(line)[0] == '#'
}

pub spec fn RepairEntry.clashes_with(self, other: RepairEntry) -> Bool {
  @number == other.number
    or unicode.name_key(@name) == unicode.name_key(other.name)
    or unicode.name_key(@description) == unicode.name_key(other.description)
}

pub spec fn ChoiceEntry.clashes_with(self, other: ChoiceEntry) -> Bool {
  is_same_repair = unicode.name_key(@repair) == unicode.name_key(other.repair)
  @number == other.number
    or (is_same_repair and unicode.name_key(@name) == unicode.name_key(other.name))
}

// The later list has all the earlier one's lines, and none of its new lines is a repair.
pub spec fn adds_only_choices(earlier: [Str], later: [Str]) -> Bool {
  (every line in earlier { later.has(line) })
    and every line in later { earlier.has(line) or repair_in(unicode.trim(line)) is none }
}

// It has the same repairs as the earlier catalog, and all of its choices.
pub spec fn Catalog.extends(self, earlier: Catalog) -> Bool {
  (every number: RepairNumber { @repair(number) == earlier.repair(number) })
    and every number, choice in earlier.choices { @choices.get(number) == choice }
}

// A control byte is one below the space, such as LF. So this text can't end a line of the output.
pub spec fn has_no_control_bytes(text: [u8]) -> Bool {
  every byte in text { byte >= ' ' }
}

// Specs use this and not `repair_number`, since a proof can't suppose that code in a spec returns.
pub spec fn Catalog.repair_called(self, name: Str) -> RepairNumber? {
  opaque

  claim every number: RepairNumber { (result == number) == @is_repair_called(number, name) }

  @by_repair_name.get(unicode.name_key(name))
}

pub spec fn Catalog.is_repair_called(self, number: RepairNumber, name: Str) -> Bool {
  @repair(number) is some(repair) and unicode.name_key(repair.name) == unicode.name_key(name)
}

pub spec fn Catalog.choice_called(self, repair: RepairNumber, name: Str) -> ChoiceNumber? {
  opaque

  // A name is found exactly when one of that repair's choices has it, and it leads to that choice.
  claim every number: ChoiceNumber {
    (result == number)
      == (@choices.get(number) is some(choice)
        and choice.repair == repair
        and unicode.name_key(choice.name) == unicode.name_key(name))
  }

  @by_choice_name.get((repair, unicode.name_key(name)))
}

// Each of the repair's questions is there once, as its lowest choice, and they're in that order.
pub spec fn Catalog.are_questions_of(self, repair: RepairNumber, firsts: [ChoiceNumber]) -> Bool {
  opaque

  are_its_own = every first in firsts {
    @choices.get(first) is some(choice) and choice.repair == repair
  }

  has_each = every number, choice in @choices {
    if choice.repair == repair {
      any first in firsts { @is_same_question(first, number) and first <= number }
    }
  }

  are_its_own and has_each and every i, first in firsts {
    every j in 0..i {
      firsts[j] < first and not @is_same_question(firsts[j], first)
    }
  }
}

// The question that a choice answers: it belongs to one repair, and its case doesn't matter. This
// mustn't call `question_key`, or a slip there would change the spec too.
pub spec fn Choice.question_answered(self) -> QuestionKey { (@repair, unicode.name_key(@question)) }

// Both items are choices, and they answer the same question.
pub spec fn Catalog.is_same_question(self, a: ItemNumber, b: ItemNumber) -> Bool {
  opaque

  @choices.get(a) is some(one)
    and @choices.get(b) is some(other)
    and one.question_answered() == other.question_answered()
}
