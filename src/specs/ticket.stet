// What an order's code is, and how it's spelled.
part of ticket

// An order's code as FORMAT.md defines it.
pub spec fn symbols_for(order: Order) -> [Symbol] {
  claim checks.passes(result)

  body = packing.body_of(order.jobs)
  body + [checks.plain_check(body), checks.weighted_check(body)]
}

pub spec fn spells(code: [u8], symbols: [Symbol]) -> Bool {
  code.size == symbols.size
    and every i in 0..code.size { code[i].upper_ascii() == character_of(symbols[i]) }
}

// `spells` allows either case, but a code is written in capitals.
pub spec fn is_in_capitals(code: [u8]) -> Bool {
  every character in code { character is not 'a'..='z' }
}
