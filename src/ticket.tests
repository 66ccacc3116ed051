fn code_for(left: [ItemNumber], right: [ItemNumber]) -> Text {
  encode(Order.for_pair(left, right) else panic("the order has items"))
}

// The examples in FORMAT.md.
expect code_for([1], [2, 3]) == "2334N"
expect code_for([40], [40]) == "RRH3D"

test "a code is read in either case" {
  expect decode(each("RRH3D", "rrh3d", "rRh3D")) == Order.for_pair([40], [40])
}

test "each reason to reject a code" {
  expect decode("Z334N") fails :unknown_character(1)
  expect decode("233é4N") fails :unknown_character(4)
  expect decode("2334N ") fails :unknown_character(6)

  // "23" has the right check characters for an empty body.
  expect decode(each("", "2", "23")) fails :too_short
  expect decode("233N4") fails :failed_check

  // The body is a prefix with nothing after it.
  expect decode("RR2") fails :not_an_order
}

test "a code reads back, and every slip in it is rejected" (
  left: List<ItemNumber>,
  right: List<ItemNumber>,
) {
  order = Order.for_pair(left.first_items(4), right.first_items(4)) else return
  code = encode(order)
  expect decode(code) == order

  for at in 0..code.size {
    for wrong in "{alphabet.characters}0O -é".chars {
      if wrong != Char(code[at]) { expect decode("{code[..at]}{wrong}{code[at + 1..]}") fails _ }
    }

    if at > 0 and code[at - 1] != code[at] {
      expect decode("{code[..at - 1]}{Char(code[at])}{Char(code[at - 1])}{code[at + 1..]}") fails _
    }
  }
}

// These are FORMAT.md's examples of what the checks miss. Rule 4 keeps the codes as they are.
test "a dropped or an extra character can turn a code into another order's" {
  expect decode("R22R2") == Order.for_pair([7, 8], [])
  expect decode("R2R2") == Order.for_pair([7], [])

  expect decode("RD6D") == Order.for_pair([10], [])
  expect decode("R2D6D") == Order.for_pair([7, 11], [])

  expect decode("77FD") == Order.for_pair([2, 4], [2, 4])
  expect decode("77F") == Order.for_pair([2], [2])
}
