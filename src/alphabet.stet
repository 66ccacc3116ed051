// The characters that a code is written in, and their values (FORMAT.md, "Alphabet").

pub const characters = "23456789CDFHJKLMNPRTVWX"

// The number of characters. The check characters rely on its being prime.
pub const radix = 23

// The value of one character.
pub type Symbol = Int where 0 <= it < radix

// Returns the capital letter or the digit that a symbol is written as.
pub fn character_of(symbol: Symbol) -> u8 {
  // This is a second copy of FORMAT.md's table, since an edit to `characters` would change what old
  // tickets mean.
  claim result == "23456789CDFHJKLMNPRTVWX"[symbol]
  claim result < 128 and result == result.upper_ascii()

  characters[symbol]
}

// Reads a character in either case. Returns none if it isn't in the alphabet.
pub fn symbol_of(character: u8) -> Symbol? {
  claim every symbol: Symbol {
    (result == symbol) == (character.upper_ascii() == character_of(symbol))
  }

  try characters.bytes.find(character.upper_ascii())
}
