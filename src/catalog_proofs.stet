// The lemmas behind the catalog's claims.
part of catalog

spec fn Catalog.has_room_for(self, number: RepairNumber, repair: Repair) -> Bool {
  not @repairs.has(number)
    and not @choices.has(number)
    and not @by_name.has(unicode.name_key(repair.name))
    and not @by_description.has(unicode.name_key(repair.description))
}

// Looking a repair up in the catalog is as good as comparing it with each earlier line.
proof fn room_means_no_clash(
  catalog: Catalog,
  lines: [Str],
  at: Int,
  number: RepairNumber,
  repair: Repair,
) {
  require 0 <= at < lines.size, catalog.has_just(lines[..at]), not is_skipped(lines[at])
  require entry_in(unicode.trim(lines[at])) is some(entry)
    and entry.is_allowed()
    and entry.matches(number, repair)
  claim if is_sound(lines, at) { catalog.has_room_for(number, repair) }
  claim if catalog.has_room_for(number, repair) { is_sound(lines, at) }
}

proof fn ascii_byte_is_a_character(text: Str, at: Int) {
  require 0 <= at < text.size, text[at] < 128
  claim utf8_chars(text).has(Int(text[at]))

  utf8_chars_cut(text, at)
}
