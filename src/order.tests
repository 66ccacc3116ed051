expect Order.for_pair([], []) is none

test "an order is sorted, and an item for each shoe is one job" {
  order = Order.for_pair([7, 1], [3, 7]) else panic("the order has items")
  expect order.jobs.map(job => (job.item, job.shoes)) == [(1, :left), (3, :right), (7, :both)]
  expect order.items_on(:left) == [1, 7]
  expect order.items_on(:right) == [3, 7]
}
