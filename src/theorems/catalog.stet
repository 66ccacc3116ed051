// The lookups find just what the file lists.
part of catalog

// From the file to the lookups: a line's name leads to that line's repair.
pub proof fn a_listed_repair_is_found(text: Str, at: Int) {
  require 0 <= at < lines_of(text).size
  claim if parse(text) returns catalog
      and repair_in(unicode.trim(lines_of(text)[at])) is some(entry) {
    catalog.repair_number(entry.name) is some(number)
      and catalog.repair(number) is some(repair)
      and entry.matches(number, repair)
  }
}

// And a number never leads to a repair that the file doesn't give it.
pub proof fn a_found_repair_is_listed(text: Str, number: RepairNumber) {
  claim if parse(text) returns catalog and catalog.repair(number) is some(repair) {
    any line in lines_of(text) {
      repair_in(unicode.trim(line)) is some(entry) and entry.matches(number, repair)
    }
  }
}

// From the file to the lookups: a line's repair and name lead to that line's choice.
pub proof fn a_listed_choice_is_found(text: Str, at: Int) {
  require 0 <= at < lines_of(text).size
  claim if parse(text) returns catalog
      and choice_in(unicode.trim(lines_of(text)[at])) is some(entry) {
    catalog.repair_number(entry.repair) is some(repair)
      and catalog.choice_number(repair, entry.name) is some(number)
      and catalog.choices.get(number) is some(choice)
      and entry.matches(catalog, number, choice)
  }
}
