// The two check characters, and why they catch slips (FORMAT.md, "Check characters").
part checks_dropped, checks_two_wrong

import ./alphabet { Symbol, radix }

pub const count = 2

// Returns the check characters that follow this body.
pub fn of(body: [Symbol]) -> [Symbol; count] {
  claim result[0] == plain_check(body) and result[1] == weighted_check(body)

  var plain: Symbol = 0, weighted: Symbol = 1
  for symbol in body {
    plain = (plain + symbol) % radix
    weighted = (5 * weighted + symbol) % radix
  }

  [plain, weighted]
}

pub spec fn plain_check(body: [Symbol]) -> Int { body.sum() % 23 }

pub spec fn weighted_check(body: [Symbol]) -> Int {
  claim 0 <= result < 23

  last = body.last() else return 1
  (5 * weighted_check(body[..body.size - 1]) + last) % 23
}

// The code ends with the check characters of the rest of it.
pub spec fn passes(code: [Symbol]) -> Bool {
  code.size >= 2
    and code[code.size - 2] == plain_check(code[..code.size - 2])
    and code[code.size - 1] == weighted_check(code[..code.size - 2])
}

pub proof fn catch_a_wrong_symbol(code: [Symbol], slip: [Symbol], at: Int) {
  require passes(code), slip.size == code.size, 0 <= at < code.size
  require slip[at] != code[at]
  require every i in 0..code.size { i == at or slip[i] == code[i] }
  claim not passes(slip)

  end = code.size - 2
  if at < end {
    wrong_symbol_moves_weighted_check(code[..end], slip[..end], at)
  }
}

pub proof fn catch_a_swap(code: [Symbol], slip: [Symbol], at: Int) {
  require passes(code), slip.size == code.size, 0 <= at < code.size - 1
  require code[at] != code[at + 1], slip[at] == code[at + 1], slip[at + 1] == code[at]
  require every i in 0..code.size { i == at or i == at + 1 or slip[i] == code[i] }
  claim not passes(slip)

  end = code.size - 2
  if at + 1 < end {
    swap_moves_weighted_check(code[..end], slip[..end], at)
  } else if at < end {
    // A swap with the plain check leaves one wrong symbol in the body.
    wrong_symbol_moves_weighted_check(code[..end], slip[..end], at)
  }
}

proof fn wrong_symbol_moves_weighted_check(body: [Symbol], slip: [Symbol], at: Int) {
  require slip.size == body.size, 0 <= at < body.size, slip[at] != body[at]
  require every i in 0..body.size { i == at or slip[i] == body[i] }
  claim weighted_check(slip) != weighted_check(body)

  last = body.size - 1
  if at < last {
    wrong_symbol_moves_weighted_check(body[..last], slip[..last], at)
  }
}

proof fn swap_moves_weighted_check(body: [Symbol], slip: [Symbol], at: Int) {
  require slip.size == body.size, 0 <= at < body.size - 1
  require body[at] != body[at + 1], slip[at] == body[at + 1], slip[at + 1] == body[at]
  require every i in 0..body.size { i == at or i == at + 1 or slip[i] == body[i] }
  claim weighted_check(slip) != weighted_check(body)

  last = body.size - 1
  if at + 1 < last {
    swap_moves_weighted_check(body[..last], slip[..last], at)
  } else {
    prove slip[..at] == body[..at]
    before = weighted_check(body[..at])
    prove weighted_check(body[..last]) == (5 * before + body[at]) % 23
    prove weighted_check(slip[..last]) == (5 * before + body[last]) % 23
  }
}
