test "a symbol reads back in either case" {
  symbol = each(0..radix)
  expect symbol_of(character_of(symbol)) == symbol
  expect symbol_of(character_of(symbol).lower_ascii()) == symbol
}

test "a look-alike isn't read as the character that it looks like" {
  for character in "01BGIOQSUYZ -".bytes { expect symbol_of(character) is none }
}
