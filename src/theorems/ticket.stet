// A code reads back as its order, and a slip in copying it is caught.
part of ticket

// Rule 1: a code reads back as exactly the items that went in, each on the correct shoe.
pub proof fn items_come_back(left: [ItemNumber], right: [ItemNumber], item: ItemNumber) {
  claim if Order.for_pair(left, right) is some(order) {
    decode(encode(order)).items_on(:left).has(item) == left.has(item)
      and decode(encode(order)).items_on(:right).has(item) == right.has(item)
  }
}

// Rule 2: a code with one wrong character is rejected.
pub proof fn wrong_character_is_rejected(code: Str, slip: Str, at: Int) {
  require slip.size == code.size, 0 <= at < code.size
  require slip[at].upper_ascii() != code[at].upper_ascii()
  require every i in 0..code.size { i == at or slip[i] == code[i] }
  claim if decode(code) succeeds { decode(slip) fails }

  if decode(code) returns meant and decode(slip) returns misread {
    symbols_match_where_characters_do(code, symbols_for(meant), slip, symbols_for(misread))
    checks.catch_a_wrong_symbol(symbols_for(meant), symbols_for(misread), at)
  }
}

// That covers a wrong character of one byte, and this covers the longer ones.
pub proof fn only_ascii_is_accepted(code: Str) {
  claim if not code.is_ascii() { decode(code) fails }
}

// Rule 2: a code with two different neighboring characters swapped is rejected.
pub proof fn swap_is_rejected(code: Str, slip: Str, at: Int) {
  require slip.size == code.size, 0 <= at < code.size - 1
  require code[at].upper_ascii() != code[at + 1].upper_ascii()
  require slip[at] == code[at + 1], slip[at + 1] == code[at]
  require every i in 0..code.size { i == at or i == at + 1 or slip[i] == code[i] }
  claim if decode(code) succeeds { decode(slip) fails }

  if decode(code) returns meant and decode(slip) returns misread {
    symbols_match_where_characters_do(code, symbols_for(meant), slip, symbols_for(misread))
    checks.catch_a_swap(symbols_for(meant), symbols_for(misread), at)
  }
}

// Two wrong characters are rejected too, in a code of up to 24.
pub proof fn two_wrong_characters_are_rejected(code: Str, slip: Str, first: Int, second: Int) {
  require slip.size == code.size, 0 <= first < second < code.size <= 24
  require slip[first].upper_ascii() != code[first].upper_ascii()
  require slip[second].upper_ascii() != code[second].upper_ascii()
  require every i in 0..code.size { i == first or i == second or slip[i] == code[i] }
  claim if decode(code) succeeds { decode(slip) fails }

  if decode(code) returns meant and decode(slip) returns misread {
    symbols_match_where_characters_do(code, symbols_for(meant), slip, symbols_for(misread))
    checks.catch_two_wrong_symbols(symbols_for(meant), symbols_for(misread), first, second)
  }
}

// If a character before the check characters is dropped or added, both codes can be accepted only
// if it's a 2, and the weighted check of what comes before it is 0.
pub proof fn only_a_2_can_be_dropped_or_added(longer: Str, shorter: Str, at: Int) {
  require 0 <= at < longer.size - 2, shorter.bytes == longer.bytes.without(at)
  claim if decode(longer) returns order and decode(shorter) succeeds {
    longer[at] == '2' and checks.weighted_check(symbols_for(order)[..at]) == 0
  }

  if decode(longer) returns one and decode(shorter) returns other {
    symbols_match_where_characters_do(longer, symbols_for(one), shorter, symbols_for(other))
    checks.miss_only_an_idle_zero(symbols_for(one), symbols_for(other), at)
  }
}
