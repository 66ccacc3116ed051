// What holds of every order that the counter accepts.
part of counter

// Rule 5: an order that's accepted never has two answers to one question on a shoe.
pub proof fn a_question_has_one_answer(
  shop: Catalog,
  requests: [Request],
  undecided: Bool,
  a: ItemNumber,
  b: ItemNumber,
) {
  require are_clear(shop, requests, undecided)
  require is_named(shop, requests, a), is_named(shop, requests, b)
  claim if shop.is_same_question(a, b) { a == b }

  if shop.is_same_question(a, b)
      and requests.find_where(request => request.names(shop, a)) is some(i)
      and requests.find_where(request => request.names(shop, b)) is some(j) {
    repair = shop.choices[a].repair
    prove shop.repair_called(requests[i].repair) == repair
    prove shop.repair_called(requests[j].repair) == repair
    names = requests[i].choices

    // Both choices come from this one request, and the counter accepted its answers.
    prove are_answers(shop, repair, names)
    if names.find_where(name => shop.choice_called(repair, name) == a) is some(at_a)
        and names.find_where(name => shop.choice_called(repair, name) == b) is some(at_b) {
      // Whichever was typed first, the other would have been refused.
      if at_a < at_b { answers_differ(shop, repair, names, at_a, at_b, a, b) }
      if at_b < at_a { answers_differ(shop, repair, names, at_b, at_a, b, a) }
    }
  }
}
