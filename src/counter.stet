// The clerk's side: from the names of repairs to a ticket code.
import ./catalog { Catalog }
import ./order { Order, RepairNumber, Shoe }
import ./ticket

pub type OrderProblem = no_repairs | unknown_name(Text) | named_twice(name: Text, shoe: Shoe)

pub fn OrderProblem.message(self) -> Text {
  match self {
    :no_repairs => "an order needs at least one repair: use --left, --right or --both"
    :unknown_name(name) => "there's no repair called \"{name}\" in the list"
    :named_twice(name, shoe) => "\"{name}\" is given twice for the {shoe.name} shoe"
  }
}

pub fn code_for(shop: Catalog, left: [Text], right: [Text]) -> Text {
  // The code decodes to the repairs that were named for each shoe, and to no others.
  claim if succeeds {
    every repair: RepairNumber {
      ticket.decode(result).asks_for(repair, :left) == is_named(shop, left, repair)
        and ticket.decode(result).asks_for(repair, :right) == is_named(shop, right, repair)
    }
  }

  claim if succeeds { ticket.is_in_capitals(result) }

  // An order is refused only if it's empty, or a name is unknown or repeated for one shoe.
  claim succeeds
    == (left.size + right.size > 0 and are_clear(shop, left) and are_clear(shop, right))

  on_left = numbers_of(shop, left, :left)
  on_right = numbers_of(shop, right, :right)
  ticket.encode(Order.for_pair(on_left, on_right) else fail OrderProblem.no_repairs)
}

pub spec fn is_named(shop: Catalog, names: [Text], repair: RepairNumber) -> Bool {
  any name in names { shop.number_of(name) == repair }
}

pub spec fn are_clear(shop: Catalog, names: [Text]) -> Bool {
  every i, name in names {
    shop.number_of(name) is not none
      and every earlier in 0..i { shop.number_of(names[earlier]) != shop.number_of(name) }
  }
}

fn numbers_of(shop: Catalog, names: [Text], shoe: Shoe) -> List<RepairNumber> {
  claim succeeds == are_clear(shop, names)
  claim if succeeds {
    result.size == names.size and every i, name in names { shop.number_of(name) == result[i] }
  }

  var numbers = List<RepairNumber>(), seen = Set<RepairNumber>()
  for name in names {
    number = shop.number_of(name) else fail OrderProblem.unknown_name(name)

    // A code can't say "twice", and the second may have been meant for the other shoe.
    if not seen.add(number) { fail OrderProblem.named_twice(name, shoe) }
    numbers.push(number)
  }

  numbers
}
