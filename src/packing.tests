fn packed(left: [ItemNumber], right: [ItemNumber]) -> List<Symbol> {
  pack(Order.for_pair(left, right) else panic("the order has items"))
}

// The examples in FORMAT.md.
expect packed([1], [2, 3]) == [0, 1, 1]
expect packed([40], [40]) == [18, 18, 11]

test "an item takes another character after gaps of 5, 35 and 185" {
  expect packed([6], []) == [15]
  expect packed([7], []) == [18, 0]
  expect packed([36], []) == [22, 15]
  expect packed([37], []) == [18, 18, 0]
  expect packed([186], []) == [22, 22, 15]
  expect packed([187], []) == [18, 18, 18, 0]
}

test "a body that's empty, or stops in the middle of a job, is no order" {
  expect unpack([]) is none
  expect unpack([18]) is none
  expect unpack([0, 22]) is none
}

test "the largest item number unpacks, and nothing past it does" {
  largest = packed([Int.max_value()], [])
  expect unpack(largest) == Order.for_pair([Int.max_value()], [])
  expect unpack(largest + [0]) is none
  expect unpack(List.filled(100, Symbol(22)) + [0]) is none
}

test "an order unpacks as it was packed" (left: List<ItemNumber>, right: List<ItemNumber>) {
  if Order.for_pair(left, right) is some(order) { expect unpack(pack(order)) == order }
}
