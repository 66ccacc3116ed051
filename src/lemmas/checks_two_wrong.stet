// Why the checks catch two wrong symbols in a code of up to 24.
part of checks

pub proof fn catch_two_wrong_symbols(code: [Symbol], slip: [Symbol], first: Int, second: Int) {
  require passes(code), slip.size == code.size, 0 <= first < second < code.size <= 24
  require slip[first] != code[first], slip[second] != code[second]
  require every i in 0..code.size { i == first or i == second or slip[i] == code[i] }
  claim not passes(slip)

  end = code.size - 2
  if second < end {
    two_wrong_symbols_move_a_check(code[..end], slip[..end], first, second)
  } else if first < end {
    // The body has one wrong symbol, which moves both checks, and only one of them was miscopied.
    wrong_symbol_moves_weighted_check(code[..end], slip[..end], first)
    effect_of_a_wrong_symbol(code[..end], slip[..end], first)
  }
}

// What the weighted check multiplies a symbol by, if this many follow it in the body.
spec fn weight(following: Int) -> Int {
  claim 0 <= result < 23

  if following <= 0 { 1 } else { 5 * weight(following - 1) % 23 }
}

// This is where the limit of 24 comes from: the weights repeat after 22 symbols.
proof fn weights_differ(distance: Int) {
  require 1 <= distance <= 21
  claim weight(distance) != 1
}

proof fn effect_of_a_wrong_symbol(body: [Symbol], slip: [Symbol], at: Int) {
  require slip.size == body.size, 0 <= at < body.size
  require every i in 0..body.size { i == at or slip[i] == body[i] }
  claim slip.sum() - body.sum() == slip[at] - body[at]
  claim (
    weighted_check(slip) - weighted_check(body) - (slip[at] - body[at]) * weight(body.size - 1 - at)
  ) % 23 == 0

  last = body.size - 1
  if at < last { effect_of_a_wrong_symbol(body[..last], slip[..last], at) }
}

proof fn two_wrong_symbols_move_a_check(body: [Symbol], slip: [Symbol], first: Int, second: Int) {
  require slip.size == body.size, 0 <= first < second < body.size <= 22
  require slip[first] != body[first], slip[second] != body[second]
  require every i in 0..body.size { i == first or i == second or slip[i] == body[i] }
  claim plain_check(slip) != plain_check(body) or weighted_check(slip) != weighted_check(body)

  last = body.size - 1
  if second < last {
    two_wrong_symbols_move_a_check(body[..last], slip[..last], first, second)
  } else {
    effect_of_a_wrong_symbol(body[..last], slip[..last], first)
    weights_differ(second - first)
    error = slip[first] - body[first]
    moved = weighted_check(slip[..last]) - weighted_check(body[..last])
    last_error = slip[last] - body[last]
    prove slip.sum() - body.sum() == error + last_error
    if plain_check(slip) == plain_check(body) {
      errors_cancel_in_one_check_only(error, weight(last - 1 - first), moved, last_error)
    }
  }
}

// An earlier error has `moved` the weighted check, and the last one undoes it in the plain check.
proof fn errors_cancel_in_one_check_only(error: Int, its_weight: Int, moved: Int, last_error: Int) {
  require -23 < error < 23, error != 0, 0 <= its_weight < 23, 5 * its_weight % 23 != 1
  require (moved - error * its_weight) % 23 == 0, (error + last_error) % 23 == 0
  claim (5 * moved + last_error) % 23 != 0 by { cases its_weight }
}
