// Why the same items always make the same order.
part of order

// Two orders are the same if they have the same items on each shoe.
pub proof fn Order.is_settled_by_its_items(self, other: Order) {
  require every item: ItemNumber {
    @has_item(item, :left) == other.has_item(item, :left)
      and @has_item(item, :right) == other.has_item(item, :right)
  }

  claim self == other

  // What's on the two shoes settles a job's `shoes`, so each order has the other's jobs.
  prove every job in @jobs { other.jobs.has(job) } by {
    prove @has_item(job.item, :left) == (job.shoes is not :right)

    // The prover can do without this step, but a reader needs both shoes.
    prove @has_item(job.item, :right) == (job.shoes is not :left)
  }

  prove every job in other.jobs { @jobs.has(job) } by {
    prove other.has_item(job.item, :left) == (job.shoes is not :right)
    prove other.has_item(job.item, :right) == (job.shoes is not :left)
  }

  same_members_sorted(@jobs, other.jobs, (a, b) => a.item < b.item)
}
