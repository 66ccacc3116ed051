// What the lines of a list mean (README.md, "The list of repairs"). Only claims use this.
part of catalog

pub spec data Entry { number: Int, name: Text, description: Text }

pub spec fn lines_of(text: Str) -> [Str] { text.trim_prefix("\u{FEFF}").lines() }

// Reads `NUMBER NAME: DESCRIPTION`. This is none for any other line, such as a comment.
pub spec fn entry_in(line: Str) -> Entry? {
  colon = try line.find(':')
  space = try line[..colon].bytes.find_where(byte => byte == ' ' or byte == '\t')
  Entry {
    number: try line[..space].parse_digits(10),
    name: unicode.trim(line[space..colon]),
    description: unicode.trim(line[colon + 1..]),
  }
}

pub spec fn Entry.matches(self, number: RepairNumber, repair: Repair) -> Bool {
  @number == number and @name == repair.name and @description == repair.description
}

pub spec fn Entry.is_allowed(self) -> Bool {
  @number >= 1 and is_legible(@name) and is_legible(@description) and not @name.has(',')
}

pub spec fn is_legible(text: Str) -> Bool {
  text.size > 0 and not text.chars.any(c => c.is_unsafe_to_print())
}

pub spec fn Catalog.has_just(self, lines: [Str]) -> Bool {
  every number: RepairNumber {
    every repair: Repair {
      (@repair(number) == repair) == any line in lines {
        entry_in(unicode.trim(line)) is some(entry) and entry.matches(number, repair)
      }
    }
  }
}
