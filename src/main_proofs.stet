// The lemmas that tie the counter's rules to the workshop's.
part of main

// What the counter lets through for a shoe is never turned away by the workshop.
proof fn clear_requests_make_sense(
  shop: Catalog,
  requests: [Request],
  undecided: Bool,
  numbers: [RepairNumber],
) {
  require counter.are_clear(shop, requests, undecided)
  require every number: RepairNumber {
    numbers.has(number) == counter.is_named(shop, requests, number)
  }

  claim workshop.is_coherent(shop, numbers)

  prove every a in numbers {
    every b in numbers {
      if shop.is_same_question(a, b) { a == b }
    }
  } by {
    counter.a_question_has_one_answer(shop, requests, undecided, a, b)
  }
}

// And what the workshop accepts for a shoe can be asked for at the counter.
proof fn sense_makes_clear_requests(shop: Catalog, requests: [Request], numbers: [RepairNumber]) {
  require workshop.is_coherent(shop, numbers), ask_for(shop, requests, numbers)
  require every i in 1..numbers.size { numbers[i - 1] < numbers[i] }
  claim counter.are_clear(shop, requests, true)
  claim every number: RepairNumber {
    numbers.has(number) == counter.is_named(shop, requests, number)
  }

  repairs = workshop.repairs_among(shop, numbers)
  prove requests.size == repairs.size
  prove every i, repair in repairs {
    every j in 0..i { repairs[j] < repair }
  }

  prove every i, request in requests {
    shop.repair_called(request.repair) == repairs[i]
      and request.is_clear(shop, true)
      and every number: RepairNumber {
        request.names(shop, number)
          == (number == repairs[i] or choices_for(shop, repairs[i], numbers).has(number))
      }
  } by {
    sense_makes_a_clear_request(shop, request, repairs[i], numbers)
  }

  prove every number in numbers { counter.is_named(shop, requests, number) } by {
    repair = if shop.choices.get(number) is some(choice) { choice.repair } else { number }
    prove repairs.has(repair)
    if repairs.find(repair) is some(i) { prove requests[i].names(shop, number) }
  }
}

proof fn sense_makes_a_clear_request(
  shop: Catalog,
  request: Request,
  repair: RepairNumber,
  numbers: [RepairNumber],
) {
  require workshop.is_coherent(shop, numbers), asks_for(shop, request, repair, numbers)
  require every i in 1..numbers.size { numbers[i - 1] < numbers[i] }
  claim shop.repair_called(request.repair) == repair and request.is_clear(shop, true)
  claim every number: RepairNumber {
    request.names(shop, number)
      == (number == repair or choices_for(shop, repair, numbers).has(number))
  }

  made = choices_for(shop, repair, numbers)
  prove every i, name in request.choices { shop.choice_called(repair, name) == made[i] }
  prove every i, number in made {
    every j in 0..i { made[j] < number }
  }
}
