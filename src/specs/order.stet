// What an order holds for each shoe.
part of order

pub spec fn Order.has_item(self, item: ItemNumber, shoe: Shoe) -> Bool {
  just_that_shoe: Shoes = if shoe is :left { :left } else { :right }
  any job in @jobs {
    job.item == item and (job.shoes == just_that_shoe or job.shoes is :both)
  }
}
