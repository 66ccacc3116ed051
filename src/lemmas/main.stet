// The lemmas that tie the counter's specs to the workshop's.
part of main

// What the counter lets through for a shoe is never turned away by the workshop.
proof fn clear_requests_make_sense(
  shop: Catalog,
  requests: [Request],
  undecided: Bool,
  items: [ItemNumber],
) {
  require counter.are_clear(shop, requests, undecided)
  require every item: ItemNumber { items.has(item) == counter.is_named(shop, requests, item) }

  claim workshop.is_coherent(shop, items)

  prove every a in items {
    every b in items {
      if shop.is_same_question(a, b) { a == b }
    }
  } by {
    counter.a_question_has_one_answer(shop, requests, undecided, a, b)
  }
}

// And what the workshop accepts for a shoe can be asked for at the counter.
proof fn sense_makes_clear_requests(shop: Catalog, requests: [Request], items: [ItemNumber]) {
  require workshop.is_coherent(shop, items), are_requests_for(shop, requests, items)
  require every i in 1..items.size { items[i - 1] < items[i] }
  claim counter.are_clear(shop, requests, true)
  claim every item: ItemNumber { items.has(item) == counter.is_named(shop, requests, item) }

  repairs = workshop.repairs_among(shop, items)
  prove requests.size == repairs.size
  prove every i, repair in repairs {
    every j in 0..i { repairs[j] < repair }
  }

  prove every i, request in requests {
    shop.repair_called(request.repair) == repairs[i]
      and request.is_clear(shop, true)
      and every item: ItemNumber {
        request.names(shop, item)
          == (item == repairs[i] or choices_for(shop, repairs[i], items).has(item))
      }
  } by {
    sense_makes_a_clear_request(shop, request, repairs[i], items)
  }

  prove every item in items { counter.is_named(shop, requests, item) } by {
    repair = if shop.choices.get(item) is some(choice) { choice.repair } else { item }
    prove repairs.has(repair)
    if repairs.find(repair) is some(i) { prove requests[i].names(shop, item) }
  }
}

proof fn sense_makes_a_clear_request(
  shop: Catalog,
  request: Request,
  repair: RepairNumber,
  items: [ItemNumber],
) {
  require workshop.is_coherent(shop, items), is_request_for(shop, request, repair, items)
  require every i in 1..items.size { items[i - 1] < items[i] }
  claim shop.repair_called(request.repair) == repair and request.is_clear(shop, true)
  claim every item: ItemNumber {
    request.names(shop, item) == (item == repair or choices_for(shop, repair, items).has(item))
  }

  made = choices_for(shop, repair, items)
  prove every i, name in request.choices { shop.choice_called(repair, name) == made[i] }
  prove every i, choice in made {
    every j in 0..i { made[j] < choice }
  }
}
