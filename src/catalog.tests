test "a repair is found by its name or its number" {
  catalog = parse("1 heel: new heel\n20 Ösen: new eyelets, size: small")
  expect catalog.number_of("heel") == 1
  expect catalog.number_of(" öSEN ") == 20
  expect catalog.number_of(each("hee", "heels", "1", "")) is none
  expect catalog.repair(20) == Repair { name: "Ösen", description: "new eyelets, size: small" }
  expect catalog.repair(2) is none
}

test "comments, blank lines, tabs and a file from Windows are read" {
  catalog = parse("\u{FEFF}# Soles\r\n\r\n 10\thalf sole :\tnew half sole \r\n02 heel:new heel\r\n")
  expect catalog.listing() == "10  half sole  new half sole\n 2  heel       new heel\n"
}

test "a bad line is refused, with its line number" {
  (line, problem) = each(
    ("2 new sole", LineProblem.malformed),
    ("sole: new sole", LineProblem.malformed),
    ("2 : new sole", LineProblem.malformed),
    ("2 sole:", LineProblem.malformed),
    ("0 sole: new sole", LineProblem.bad_number),
    ("-2 sole: new sole", LineProblem.bad_number),
    ("9223372036854775808 sole: new sole", LineProblem.bad_number),
    ("2 sole,half: new sole", LineProblem.comma_in_name),
    ("2 sole: new\u{1B}[2J sole", LineProblem.unprintable),
    ("01 sole: new sole", LineProblem.repeated_number),
    ("2 HEEL: new sole", LineProblem.repeated_name),
    ("2 sole: New heel", LineProblem.repeated_description),
  )

  expect parse("1 heel: new heel\n\n{line}\n") fails :bad_line(3, problem)
}

expect parse(each("", "# Nothing yet\n")) fails :no_repairs

test "an accent may be typed as one character or two, but it has to be there" {
  catalog = parse("1 \u{F6}sen: new eyelets\n2 osen: something else")
  expect catalog.number_of(each("\u{F6}sen", "O\u{308}SEN")) == 1
  expect catalog.number_of("osen") == 2
}

test "a repair that's commented out isn't in the list" {
  catalog = parse("1 heel: new heel\n{each("#", "# ", "\t#")}2 sole: new sole\n")
  expect catalog.listing() == "1  heel  new heel\n"
}

test "only the first colon ends the name, and only a line's first character starts a comment" {
  catalog = parse("1 no. 2 heel: heel: size #2")
  expect catalog.repair(1) == Repair { name: "no. 2 heel", description: "heel: size #2" }
}

test "the first of several bad lines is the one that's named" {
  expect parse("# Heels\n1 heel: new heel\n2 heel: old heel\nsole\n") fails :bad_line(
    3,
    :repeated_name,
  )
}

test "a description can't start a line of its own in the workshop" {
  line_break = each("\r", "\u{B}", "\u{85}", "\u{2028}", "\u{2029}")
  expect parse("1 heel: new heel{line_break}Right shoe") fails :bad_line(1, :unprintable)
}

test "a mark that changes the direction of text is refused" {
  mark = each("\u{200F}", "\u{202E}", "\u{2066}")
  expect parse("1 heel: new {mark}heel") fails :bad_line(1, :unprintable)
}

test "a name can't have a control character either" {
  expect parse("1 half\tsole: new half sole") fails :bad_line(1, :unprintable)
}
