// What the requests for one shoe mean, and when they're clear.
part of counter

pub spec fn is_named(shop: Catalog, requests: [Request], item: ItemNumber) -> Bool {
  any request in requests { request.names(shop, item) }
}

// The item is the request's repair, or one of the choices that were given for it.
pub spec fn Request.names(self, shop: Catalog, item: ItemNumber) -> Bool {
  opaque

  repair = shop.repair_called(@repair) else return false
  item == repair or any name in @choices { shop.choice_called(repair, name) == item }
}

// Each request is clear by itself, and no two are for the same repair.
pub spec fn are_clear(shop: Catalog, requests: [Request], undecided: Bool) -> Bool {
  opaque

  every i, request in requests {
    request.is_clear(shop, undecided) and every earlier in 0..i {
      shop.repair_called(requests[earlier].repair) != shop.repair_called(request.repair)
    }
  }
}

pub spec fn Request.is_clear(self, shop: Catalog, undecided: Bool) -> Bool {
  repair = shop.repair_called(@repair) else return false
  are_answers(shop, repair, @choices)
    and (undecided or answer_every_question(shop, repair, @choices))
}

// Each name is one of the repair's choices, and no two answer the same question.
pub spec fn are_answers(shop: Catalog, repair: RepairNumber, names: [Text]) -> Bool {
  opaque

  every i, name in names {
    shop.choice_called(repair, name) is some(number)
      and not answer_question_of(shop, repair, names[..i], number)
  }
}

// Each question that the list has for the repair is answered.
pub spec fn answer_every_question(shop: Catalog, repair: RepairNumber, names: [Text]) -> Bool {
  every number, choice in shop.choices {
    if choice.repair == repair { answer_question_of(shop, repair, names, number) }
  }
}

// One of the names answers the same question as this choice does.
pub spec fn answer_question_of(
  shop: Catalog,
  repair: RepairNumber,
  names: [Text],
  choice: ChoiceNumber,
) -> Bool {
  any name in names {
    shop.choice_called(repair, name) is some(given) and shop.is_same_question(given, choice)
  }
}
