// Why the checks catch a wrong symbol and a swap (FORMAT.md, "Why slips are caught").
part of checks

pub proof fn catch_a_wrong_symbol(code: [Symbol], slip: [Symbol], at: Int) {
  require passes(code), slip.size == code.size, 0 <= at < code.size
  require slip[at] != code[at]
  require every i in 0..code.size { i == at or slip[i] == code[i] }
  claim not passes(slip)

  end = code.size - 2
  if at < end {
    wrong_symbol_moves_weighted_check(code[..end], slip[..end], at)
  }
}

pub proof fn catch_a_swap(code: [Symbol], slip: [Symbol], at: Int) {
  require passes(code), slip.size == code.size, 0 <= at < code.size - 1
  require code[at] != code[at + 1], slip[at] == code[at + 1], slip[at + 1] == code[at]
  require every i in 0..code.size { i == at or i == at + 1 or slip[i] == code[i] }
  claim not passes(slip)

  end = code.size - 2
  if at + 1 < end {
    swap_moves_weighted_check(code[..end], slip[..end], at)
  } else if at < end {
    // A swap with the plain check leaves one wrong symbol in the body.
    wrong_symbol_moves_weighted_check(code[..end], slip[..end], at)
  }
}

proof fn wrong_symbol_moves_weighted_check(body: [Symbol], slip: [Symbol], at: Int) {
  require slip.size == body.size, 0 <= at < body.size, slip[at] != body[at]
  require every i in 0..body.size { i == at or slip[i] == body[i] }
  claim weighted_check(slip) != weighted_check(body)

  last = body.size - 1
  if at < last {
    wrong_symbol_moves_weighted_check(body[..last], slip[..last], at)
  }
}

proof fn swap_moves_weighted_check(body: [Symbol], slip: [Symbol], at: Int) {
  require slip.size == body.size, 0 <= at < body.size - 1
  require body[at] != body[at + 1], slip[at] == body[at + 1], slip[at + 1] == body[at]
  require every i in 0..body.size { i == at or i == at + 1 or slip[i] == body[i] }
  claim weighted_check(slip) != weighted_check(body)

  last = body.size - 1
  if at + 1 < last {
    swap_moves_weighted_check(body[..last], slip[..last], at)
  } else {
    prove slip[..at] == body[..at]
    before = weighted_check(body[..at])
    prove weighted_check(body[..last]) == (5 * before + body[at]) % 23
    prove weighted_check(slip[..last]) == (5 * before + body[last]) % 23
  }
}
