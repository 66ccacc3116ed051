// The lemmas behind the catalog's claims.
part of catalog

spec fn Catalog.has_room_for_repair(self, number: RepairNumber, repair: Repair) -> Bool {
  opaque

  not @repairs.has(number)
    and not @choices.has(number)
    and not @by_repair_name.has(unicode.name_key(repair.name))
    and not @by_description.has(unicode.name_key(repair.description))
}

spec fn ChoiceLine.is_on(self, line: Str) -> Bool {
  choice_in(line) is some(entry)
    and entry.is_allowed()
    and entry.number == @number
    and entry.repair == @repair
    and entry.question == @question
    and entry.name == @name
}

spec fn Catalog.has_room_for_choice(self, line: ChoiceLine) -> Bool {
  opaque

  @by_repair_name.get(unicode.name_key(line.repair)) is some(repair)
    and not @repairs.has(line.number)
    and not @choices.has(line.number)
    and not @by_choice_name.has((repair, unicode.name_key(line.name)))
}

spec fn Catalog.adds_repair_to(
  self,
  before: Catalog,
  number: RepairNumber,
  repair: Repair,
) -> Bool {
  opaque

  identical(@choices, before.choices)
    and not before.repairs.has(number)
    and @repairs.get(number) == repair
    and every other: RepairNumber {
      other == number or @repairs.get(other) == before.repairs.get(other)
    }
}

spec fn Catalog.adds_choice_to(self, before: Catalog, line: ChoiceLine) -> Bool {
  opaque

  identical(@repairs, before.repairs)
    and not before.choices.has(line.number)
    and @choices.get(line.number) is some(choice)
    and @is_repair_called(choice.repair, line.repair)
    and choice.question == line.question
    and choice.name == line.name
    and every other: ChoiceNumber {
      other == line.number or @choices.get(other) == before.choices.get(other)
    }
}

// After a comment or a blank line, the catalog still has just what the lines so far say.
proof fn a_skipped_line_keeps_up(catalog: Catalog, lines: [Str], at: Int) {
  require 0 <= at < lines.size, catalog.has_just(lines[..at]), is_skipped(lines[at])
  require not hides_a_line(unicode.trim(lines[at]))
  claim catalog.has_just(lines[..at + 1]) and is_sound(lines, at)
}

proof fn a_repair_line_keeps_up(
  catalog: Catalog,
  lines: [Str],
  at: Int,
  number: RepairNumber,
  repair: Repair,
) {
  require 0 <= at < lines.size, catalog.has_just(lines[..at]), not is_skipped(lines[at])
  require not hides_a_line(unicode.trim(lines[at]))
  require repair_in(unicode.trim(lines[at])) is some(entry)
    and entry.is_allowed()
    and entry.matches(number, repair)
  require choice_in(unicode.trim(lines[at])) is none

  // Looking a repair up in the catalog is as good as comparing it with each earlier line.
  claim is_sound(lines, at) == catalog.has_room_for_repair(number, repair)

  // Once it's added, the catalog has just what the lines so far say.
  claim every after: Catalog {
    if after.adds_repair_to(catalog, number, repair) { after.has_just_repairs(lines[..at + 1]) }
  }

  claim every after: Catalog {
    if after.adds_repair_to(catalog, number, repair) { after.has_just_choices(lines[..at + 1]) }
  }
}

// The same goes for a choice's line.
proof fn a_choice_line_keeps_up(catalog: Catalog, lines: [Str], at: Int, line: ChoiceLine) {
  require 0 <= at < lines.size, catalog.has_just(lines[..at]), not is_skipped(lines[at])
  require not hides_a_line(unicode.trim(lines[at]))
  require line.is_on(unicode.trim(lines[at])), repair_in(unicode.trim(lines[at])) is none
  claim is_sound(lines, at) == catalog.has_room_for_choice(line)
  claim every after: Catalog {
    if after.adds_choice_to(catalog, line) { after.has_just_repairs(lines[..at + 1]) }
  }

  claim every after: Catalog {
    if after.adds_choice_to(catalog, line) { after.has_just_choices(lines[..at + 1]) }
  } by {
    if after.adds_choice_to(catalog, line) { the_choices_keep_up(catalog, after, lines, at, line) }
  }
}

// This is a lemma of its own because the prover only finds it when it has few other facts to try.
proof fn the_choices_keep_up(
  before: Catalog,
  after: Catalog,
  lines: [Str],
  at: Int,
  line: ChoiceLine,
) {
  require 0 <= at < lines.size,
    before.has_just_choices(lines[..at]),
    after.adds_choice_to(before, line)
  require line.is_on(unicode.trim(lines[at]))
  claim after.has_just_choices(lines[..at + 1])
}

proof fn lowest_choices_are_the_questions(
  catalog: Catalog,
  repair: RepairNumber,
  questions: Map<Text, ChoiceNumber>,
  firsts: [ChoiceNumber],
) {
  require catalog.questions.get(repair) is some(own) and identical(own, questions)
  require firsts == questions.values().sorted()
  claim catalog.are_questions_of(repair, firsts)

  lowest = questions.values()
  entries = questions.entry_list()
  prove every i, entry in entries { catalog.is_choice_for(lowest[i], repair, entry.key) }
  prove every i, first in lowest {
    every j in 0..i { lowest[j] != first }
  }

  prove every first in lowest {
    catalog.choices.get(first) is some(choice)
      and choice.repair == repair
      and questions.get(choice.question_answered().1) == first
  }

  prove every first in firsts {
    catalog.choices.get(first) is some(choice)
      and choice.repair == repair
      and questions.get(choice.question_answered().1) == first
  }

  prove every i, first in firsts {
    every j in 0..i { firsts[j] < first }
  }
}

spec fn Catalog.is_choice_for(self, number: ChoiceNumber, repair: RepairNumber, key: Text) -> Bool {
  @choices.get(number) is some(choice) and choice.question_answered() == (repair, key)
}

pub proof fn more_lines_give_more_choices(
  before: Catalog,
  after: Catalog,
  earlier: [Str],
  later: [Str],
) {
  require before.has_just(earlier), after.has_just(later), adds_only_choices(earlier, later)
  claim after.extends(before)

  prove every number, repair in before.repairs { after.repairs.get(number) == repair }
  prove every number, repair in after.repairs { before.repairs.get(number) == repair }
}

proof fn a_name_has_no_colon(line: Str) {
  claim if split_line(line) is some((_, name, _)) { not name.has(':') }
}

proof fn trimming_adds_nothing(text: Str, byte: u8) {
  claim if unicode.trim(text).bytes.has(byte) { text.bytes.has(byte) }
}

proof fn ascii_byte_is_a_character(text: Str, at: Int) {
  require 0 <= at < text.size, text[at] < 128
  claim utf8_chars(text).has(Int(text[at]))

  utf8_chars_cut(text, at)
}
