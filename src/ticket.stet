// A whole ticket code, as it's written and typed (FORMAT.md, "Reading a code").
part specs/ticket, theorems/ticket, lemmas/ticket

import ./alphabet { Symbol, character_of, symbol_of }
import ./checks
import ./order { Order, ItemNumber }
import ./packing

// A position counts characters, from 1.
pub type Rejection = unknown_character(position: Int) | too_short | failed_check | not_an_order

pub fn encode(order: Order) -> Text {
  // Rule 4: the code is the one that FORMAT.md describes.
  claim spells(result, symbols_for(order)) and is_in_capitals(result)
  claim never panics

  body = packing.pack(order)
  write_symbols(body + checks.of(body))
}

pub fn decode(code: Str) -> Order {
  // The codes that are accepted are those that `encode` writes, and each gives its own order.
  claim if succeeds { spells(code, symbols_for(result)) }
  claim every order: Order {
    if spells(code, symbols_for(order)) { succeeds and result == order }
  }

  claim never panics

  symbols = read_symbols(code)
  if symbols.size <= checks.count { fail Rejection.too_short }

  body = symbols[..symbols.size - checks.count]
  if symbols[body.size..] != checks.of(body) { fail Rejection.failed_check }

  packing.unpack(body) else fail Rejection.not_an_order
}

fn write_symbols(symbols: [Symbol]) -> Text {
  claim spells(result, symbols) and is_in_capitals(result)

  var code = ""
  for symbol in symbols { code.push(character_of(symbol)) }

  code
}

fn read_symbols(code: Str) -> List<Symbol> {
  claim if succeeds { spells(code, result) }
  claim every spelled: List<Symbol> {
    if spells(code, spelled) { succeeds and result == spelled }
  }

  var symbols = List<Symbol>()
  for at, character in code.bytes {
    // All that came before was ASCII, so counting bytes counts characters.
    symbols.push(symbol_of(character) else fail Rejection.unknown_character(at + 1))
  }

  symbols
}
