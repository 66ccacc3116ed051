expect Order.for_pair([], []) is none

test "an order is sorted, and a repair for each shoe is one job" {
  order = Order.for_pair([7, 1], [3, 7]) else panic("the order has repairs")
  expect order.jobs.map(job => (job.repair, job.shoes)) == [(1, :left), (3, :right), (7, :both)]
  expect order.repairs_on(:left) == [1, 7]
  expect order.repairs_on(:right) == [3, 7]
}
