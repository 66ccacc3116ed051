// What's to be done to a pair of shoes, with each repair known only by its number.

pub type RepairNumber = Int where it >= 1

// A code holds a choice just as if it were a repair, and only the shop's list tells them apart. So
// an Order's repairs include its choices.
pub type ChoiceNumber = RepairNumber

pub type Shoe = left | right

// The position of each case is its value in a code (FORMAT.md, "Body").
pub type Shoes = left | right | both

table includes(shoes: Shoes, shoe: Shoe) -> Bool {
  :left or :both  | :left  => true
  :right or :both | :right => true
  _               | _      => false
}

pub data Job { repair: RepairNumber, shoes: Shoes }

// The jobs are sorted, so that the same repairs always make the same order, and so the same code.
pub data Order { jobs: List<Job> }
  where jobs.size > 0, every i in 1..jobs.size { jobs[i - 1].repair < jobs[i].repair }

// Returns none if neither shoe has a repair.
pub fn Order.for_pair(left: [RepairNumber], right: [RepairNumber]) -> Order? {
  claim (result is none) == (left.is_empty() and right.is_empty())
  claim if result is some(order) {
    every repair: RepairNumber {
      order.asks_for(repair, :left) == left.has(repair)
        and order.asks_for(repair, :right) == right.has(repair)
    }
  }

  on_left = Set.of(left)
  on_right = Set.of(right)
  repairs = on_left.union(on_right).keys().sorted()
  if repairs.is_empty() { return none }

  jobs = repairs.map(repair => {
    shoes: Shoes = if not on_right.has(repair) {
      :left
    } else if on_left.has(repair) {
      :both
    } else {
      :right
    }

    Job { repair, shoes }
  })

  Order { jobs }
}

pub fn Order.repairs_on(self, shoe: Shoe) -> List<RepairNumber> {
  claim every repair: RepairNumber { result.has(repair) == @asks_for(repair, shoe) }
  claim every i in 1..result.size { result[i - 1] < result[i] }

  @jobs.filter(job => includes(job.shoes, shoe)).map(job => job.repair)
}

pub spec fn Order.asks_for(self, repair: RepairNumber, shoe: Shoe) -> Bool {
  just_that_shoe: Shoes = if shoe is :left { :left } else { :right }
  any job in @jobs {
    job.repair == repair and (job.shoes == just_that_shoe or job.shoes is :both)
  }
}

// Two orders are the same if they ask for the same repairs on each shoe.
pub proof fn Order.is_settled_by_its_repairs(self, other: Order) {
  require every repair: RepairNumber {
    @asks_for(repair, :left) == other.asks_for(repair, :left)
      and @asks_for(repair, :right) == other.asks_for(repair, :right)
  }

  claim self == other

  // What's asked for on the two shoes settles a job's `shoes`, so each order has the other's jobs.
  prove every job in @jobs { other.jobs.has(job) } by {
    prove @asks_for(job.repair, :left) == (job.shoes is not :right)
    prove @asks_for(job.repair, :right) == (job.shoes is not :left)
  }

  prove every job in other.jobs { @jobs.has(job) } by {
    prove other.asks_for(job.repair, :left) == (job.shoes is not :right)
    prove other.asks_for(job.repair, :right) == (job.shoes is not :left)
  }

  same_members_sorted(@jobs, other.jobs, (a, b) => a.repair < b.repair)
}
