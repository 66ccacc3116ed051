// What's to be done to a pair of shoes, with each repair and each choice known only by its number.
part specs/order, lemmas/order

// An item is a repair or a choice. A code holds both alike, and only the shop's list tells them
// apart.
pub type ItemNumber = Int where it >= 1

pub type Shoe = left | right

// The position of each case is its value in a code (FORMAT.md, "Body").
pub type Shoes = left | right | both

table includes(shoes: Shoes, shoe: Shoe) -> Bool {
  :left or :both  | :left  => true
  :right or :both | :right => true
  _               | _      => false
}

pub data Job { item: ItemNumber, shoes: Shoes }

// The jobs are sorted, so that the same items always make the same order, and so the same code.
pub data Order { jobs: List<Job> }
  where jobs.size > 0, every i in 1..jobs.size { jobs[i - 1].item < jobs[i].item }

// Returns none if neither shoe has an item.
pub fn Order.for_pair(left: [ItemNumber], right: [ItemNumber]) -> Order? {
  claim (result is none) == (left.is_empty() and right.is_empty())
  claim if result is some(order) {
    every item: ItemNumber {
      order.has_item(item, :left) == left.has(item)
        and order.has_item(item, :right) == right.has(item)
    }
  }

  on_left = Set.of(left)
  on_right = Set.of(right)
  items = on_left.union(on_right).keys().sorted()
  if items.is_empty() { return none }

  jobs = items.map(item => {
    shoes: Shoes = if not on_right.has(item) {
      :left
    } else if on_left.has(item) {
      :both
    } else {
      :right
    }

    Job { item, shoes }
  })

  Order { jobs }
}

pub fn Order.items_on(self, shoe: Shoe) -> List<ItemNumber> {
  claim every item: ItemNumber { result.has(item) == @has_item(item, shoe) }
  claim every i in 1..result.size { result[i - 1] < result[i] }

  @jobs.filter(job => includes(job.shoes, shoe)).map(job => job.item)
}
