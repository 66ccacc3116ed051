test "a repair is found by its name or its number" {
  catalog = parse("1 heel: new heel\n20 Ösen: new eyelets, size: small")
  expect catalog.repair_number("heel") == 1
  expect catalog.repair_number(" öSEN ") == 20
  expect catalog.repair_number(each("hee", "heels", "1", "")) is none
  expect catalog.repair(20) == Repair { name: "Ösen", description: "new eyelets, size: small" }
  expect catalog.repair(2) is none
}

test "comments, blank lines, tabs and a file from Windows are read" {
  catalog = parse("\u{FEFF}# Soles\r\n\r\n 10\thalf sole :\tnew half sole \r\n02 heel:new heel\r\n")
  expect catalog.listing() == "10  half sole  new half sole\n 2  heel       new heel\n"
}

test "a bad line is refused, with its line number" {
  (line, problem) = each(
    ("2 new sole", LineProblem.malformed_repair),
    ("sole: new sole", LineProblem.malformed_repair),
    ("2 : new sole", LineProblem.malformed_repair),
    ("2 sole:", LineProblem.malformed_repair),
    ("0 sole: new sole", LineProblem.bad_repair_number),
    ("-2 sole: new sole", LineProblem.bad_repair_number),
    ("9223372036854775808 sole: new sole", LineProblem.bad_repair_number),
    ("2 sole,half: new sole", LineProblem.comma_in_repair_name),
    ("2 sole: new\u{1B}[2J sole", LineProblem.unprintable_repair),
    ("01 sole: new sole", LineProblem.repeated_repair_number),
    ("2 HEEL: new sole", LineProblem.repeated_repair_name),
    ("2 sole: New heel", LineProblem.repeated_description),
  )

  expect parse("1 heel: new heel\n\n{line}\n") fails :bad_line(3, problem)
}

expect parse(each("", "# Nothing yet\n")) fails :no_repairs

test "an accent may be typed as one character or two, but it has to be there" {
  catalog = parse("1 \u{F6}sen: new eyelets\n2 osen: something else")
  expect catalog.repair_number(each("\u{F6}sen", "O\u{308}SEN")) == 1
  expect catalog.repair_number("osen") == 2
}

test "a repair that's commented out isn't in the list" {
  catalog = parse("1 heel: new heel\n{each("#", "# ", "\t#")}2 sole: new sole\n")
  expect catalog.listing() == "1  heel  new heel\n"
}

test "only the first colon ends the name, and only a line's first character starts a comment" {
  catalog = parse("1 no. 2 heel: heel: size #2")
  expect catalog.repair(1) == Repair { name: "no. 2 heel", description: "heel: size #2" }
}

test "the first of several bad lines is the one that's named" {
  expect parse("# Heels\n1 heel: new heel\n2 heel: old heel\nsole\n") fails :bad_line(
    3,
    :repeated_repair_name,
  )
}

test "a description can't start a line of its own in the workshop" {
  line_break = each("\r", "\u{B}", "\u{85}", "\u{2028}", "\u{2029}")
  expect parse("1 heel: new heel{line_break}Right shoe") fails :bad_line(1, :inner_line_break)
}

const other_line_breaks = "\r\u{B}\u{C}\u{85}\u{2028}\u{2029}"

test "another kind of line break is refused anywhere inside a line, and is a space at its ends" {
  line = each("2 half sole : new sole", "choice 3 heel , top color : dark red", "# Ösen # 2")
  above = "1 heel: new heel\r\n\n"
  padded = " \u{A0}{line}\t "
  for line_break in other_line_breaks.chars {
    for size in 0..=padded.size {
      head = padded.first_bytes(size)
      tail = padded[head.size..]
      list = "{above}{head}{line_break}{tail}"
      if head.contains(line) or tail.contains(line) {
        expect parse(list).listing() == parse("{above}{line}").listing()
      } else {
        expect parse(list) fails :bad_line(3, _)
      }
    }
  }
}

test "a comment may hold any character that isn't a line break" {
  var comment = "#"
  for point in 0..=0x10FFFF {
    c = Char.of(u32(point)) else continue
    if c != '\n' and other_line_breaks.chars.all(other => other != c) { comment.push_char(c) }
  }

  expect parse("{comment}\n1 heel: new heel").listing() == "1  heel  new heel\n"
}

type LineKind = repair | no_description | choice | comment | blank
type OtherLineBreak = Int where 0 <= it < 6

test "a list that's accepted has just the lines that an editor shows" (
  lines: List<(LineKind, OtherLineBreak?)>,
) {
  var saved = "1 heel: new heel\n", shown = "1 heel: new heel\n"
  for at, (kind, ending) in lines {
    number = at + 2
    line = match kind {
      :repair => "{number} r{number}: repair {number}"
      :no_description => "{number} r{number}:"
      :choice => "choice {number} heel, color: c{number}"
      :comment => "# note {number}"
      :blank => " "
    }

    line_break = if ending is some(other) { other_line_breaks.char_list()[other] } else { '\n' }
    saved.add("{line}{line_break}")
    shown.add("{line}\n")
    catalog = parse(saved) catch _ { continue }
    expect catalog.listing() == parse(shown).listing()
  }
}

test "a mark that changes the direction of text is refused" {
  mark = each("\u{200F}", "\u{202E}", "\u{2066}")
  expect parse("1 heel: new {mark}heel") fails :bad_line(1, :unprintable_repair)
}

test "a name can't have a control character either" {
  expect parse("1 half\tsole: new half sole") fails :bad_line(1, :unprintable_repair)
}

test "a choice is found by its repair and its name" {
  catalog = parse(
    "2 sole: new sole\n14 dye: dye the leather\nchoice 17 sole, color: black\n"
      + " choice\t013\tDYE ,\tTop color :\tBlack \r\nchoice 20 dye,sole:dye\n"
  )

  expect catalog.choice_number(2, " BLACK ") == 17
  expect catalog.choice_number(14, "black") == 13
  expect catalog.choices.get(13) == Choice { repair: 14, question: "Top color", name: "Black" }
  expect catalog.choice_number(2, each("dye", "color", "17", "")) is none

  // A choice may share a repair's name, but it isn't a repair.
  expect catalog.choice_number(14, "dye") == 20 and catalog.repair_number("dye") == 14
  expect catalog.repair_number("black") is none and catalog.repair(17) is none
}

test "a repair may be called choice" {
  expect parse("1 choice: your pick\nchoice 2 choice, choice: choice").choice_number(1, "choice")
    == 2
}

test "a bad choice is refused, with its line number" {
  (line, problem) = each(
    ("choice 16 sole: rubber", LineProblem.malformed_choice),
    ("choice 16 sole, material", LineProblem.malformed_choice),
    ("choice 16 sole, : rubber", LineProblem.malformed_choice),
    ("choice 16 sole, material: ", LineProblem.malformed_choice),
    ("choice 16 sole: material, rubber", LineProblem.malformed_choice),
    ("Choice 16 sole, material: rubber", LineProblem.bad_repair_number),
    ("choice16 sole, material: rubber", LineProblem.bad_repair_number),
    ("choice sole, material: rubber", LineProblem.malformed_choice),
    ("choice 0 sole, material: rubber", LineProblem.bad_choice_number),
    ("choice 9223372036854775808 sole, material: rubber", LineProblem.bad_choice_number),
    ("choice 16 sole, material, top: rubber", LineProblem.separator_in_choice),
    ("choice 16 sole, material: rubber, soft", LineProblem.separator_in_choice),
    ("choice 16 sole, material: rubber: soft", LineProblem.separator_in_choice),
    ("choice 16 sole, top\tmaterial: rubber", LineProblem.unprintable_choice),
    ("choice 16 sole, material: rubber\u{1B}color", LineProblem.unprintable_choice),
    ("choice 16 sole, material: rubber\u{2028}color", LineProblem.inner_line_break),
    ("choice 16 , material: rubber", LineProblem.no_such_repair),
    ("choice 16 leather, color: black", LineProblem.no_such_repair),
    ("choice 16 heel, material: rubber", LineProblem.no_such_repair),
    ("choice 2 sole, material: rubber", LineProblem.repeated_repair_number),
    ("choice 015 sole, material: rubber", LineProblem.repeated_choice_number),
    ("15 dye: dye the leather", LineProblem.repeated_choice_number),
    ("choice 16 sole, material: leather", LineProblem.repeated_choice_name),
    ("choice 16 SOLE, lining: Leather", LineProblem.repeated_choice_name),
  )

  list = "2 sole: new sole\nchoice 15 sole, material: leather\n{line}\n1 heel: new heel\n"
  expect parse(list) fails :bad_line(3, problem)
}

test "each choice is listed under its repair" {
  catalog = parse(
    "2 sole: new sole\n1 heel: new heel\nchoice 16 sole, material: rubber\n"
      + "3 dye: dye it\nchoice 4 dye, color: red\nchoice 15 SOLE, Color: black\n"
  )

  expect catalog.listing().lines() == [
    " 2  sole         new sole",
    "16    material:  rubber",
    "15    Color:     black",
    " 1  heel         new heel",
    " 3  dye          dye it",
    " 4    color:     red",
  ]
}

test "a repair's questions are in the order of their lowest choices, whatever the file's order" {
  catalog = parse(
    "2 sole: new sole\n3 dye: dye it\n4 heel: new heel\nchoice 30 sole, Color: natural\n"
      + "choice 20 sole, material: rubber\nchoice 1 sole, COLOR: black\nchoice 5 dye, color: red\n"
      + "choice 25 sole, material: leather\nchoice 19 sole, tread: ribbed\n"
  )

  expect catalog.questions_of(2) == [1, 19, 20]
  expect catalog.questions_of(3) == [5]
  expect catalog.questions_of(4) == []
}
