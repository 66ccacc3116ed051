// The clerk's side: from the names of repairs and choices to a ticket code.
part specs/counter, theorems/counter, lemmas/counter

import ./catalog { Catalog, ChoiceNumber, QuestionKey, RepairNumber }
import ./order { ItemNumber, Order, Shoe }
import ./ticket

// One repair and its choices, as the clerk typed them: `sole:rubber:black`.
pub data Request { repair: Text, choices: List<Text> }

pub fn Request.parse(typed: Str) -> Request {
  claim [result.repair] + result.choices == typed.parts(':')

  (repair, some(choices)) = typed.cut(':') else return Request { repair: typed, choices: [] }
  Request { repair, choices: choices.split(':').map(choice => copy choice) }
}

pub type OrderProblem =
  | no_repairs
  | unknown_name(Text)
  | named_twice(name: Text, shoe: Shoe)
  | unknown_choice(repair: Text, name: Text)
  | two_answers(repair: Text, question: Text, shoe: Shoe)
  | unanswered(repair: Text, question: Text, choices: List<Text>, shoe: Shoe)

pub fn OrderProblem.message(self) -> Text {
  match self {
    :no_repairs => "an order needs at least one repair: use --left, --right or --both"
    :unknown_name(name) => "there's no repair called \"{name}\" in the list"
    :named_twice(name, shoe) => "\"{name}\" is given twice for the {shoe.name} shoe"
    :unknown_choice(repair, name) => "\"{repair}\" has no choice called \"{name}\""
    :two_answers(repair, question, shoe) =>
      "\"{repair}\" on the {shoe.name} shoe has two answers for \"{question}\""
    :unanswered(repair, question, choices, shoe) => "\"{repair}\" on the {shoe.name} shoe needs an answer for \"{question}\": {choices.join(", ")}"
  }
}

// With `undecided`, questions may be left unanswered.
pub fn code_for(shop: Catalog, left: [Request], right: [Request], undecided: Bool) -> Text {
  // The code decodes to the repairs and choices that were named for each shoe, and to no others.
  claim if succeeds {
    every item: ItemNumber {
      ticket.decode(result).has_item(item, :left) == is_named(shop, left, item)
        and ticket.decode(result).has_item(item, :right) == is_named(shop, right, item)
    }
  }

  claim if succeeds { ticket.is_in_capitals(result) }

  // An order is refused only if it's empty, or what it says for one shoe isn't clear.
  claim succeeds
    == (left.size + right.size > 0
      and are_clear(shop, left, undecided)
      and are_clear(shop, right, undecided))

  on_left = items_of(shop, left, :left, undecided)
  on_right = items_of(shop, right, :right, undecided)
  ticket.encode(Order.for_pair(on_left, on_right) else fail OrderProblem.no_repairs)
}

fn items_of(shop: Catalog, requests: [Request], shoe: Shoe, undecided: Bool) -> List<ItemNumber> {
  claim succeeds == are_clear(shop, requests, undecided)
  claim if succeeds {
    every item: ItemNumber { result.has(item) == is_named(shop, requests, item) }
  }

  var items = List<ItemNumber>(), seen = Set<RepairNumber>()
  for at, request in requests {
    invariant are_clear(shop, requests[..at], undecided)
    invariant every item: ItemNumber { items.has(item) == is_named(shop, requests[..at], item) }

    invariant every repair: RepairNumber {
      seen.has(repair) == any done in requests[..at] { shop.repair_called(done.repair) == repair }
    }

    prove if are_clear(shop, requests, undecided) { request.is_clear(shop, undecided) }

    repair = repair_of(shop, request)

    // A code can't say "twice", and the second may have been meant for the other shoe.
    if not seen.add(repair) { fail OrderProblem.named_twice(request.repair, shoe) }
    items.push(repair)
    items.append(choices_of(shop, repair, request, shoe, undecided))
  }

  items
}

fn repair_of(shop: Catalog, request: Request) -> RepairNumber {
  claim if succeeds { shop.repair_called(request.repair) == result }
  claim if fails { not request.is_clear(shop, true) }

  // This changes only the message, since the request would be refused anyway. To a shop that has no
  // choices, a colon is just part of a wrong name, so the message quotes all that was typed.
  if shop.choices.is_empty() and not request.choices.is_empty() {
    fail OrderProblem.unknown_name("{request.repair}:{request.choices.join(":")}")
  }

  shop.repair_number(request.repair) else fail OrderProblem.unknown_name(request.repair)
}

fn choices_of(
  shop: Catalog,
  repair: RepairNumber,
  request: Request,
  shoe: Shoe,
  undecided: Bool,
) -> List<ChoiceNumber> {
  claim succeeds
    == (are_answers(shop, repair, request.choices)
      and (undecided or answer_every_question(shop, repair, request.choices)))
  claim if succeeds {
    result.size == request.choices.size
      and every i, name in request.choices { shop.choice_called(repair, name) == result[i] }
  }

  var numbers = List<ChoiceNumber>(), answered = Set<QuestionKey>()
  for at, name in request.choices {
    invariant numbers.size == at
      and every i in 0..at { shop.choice_called(repair, request.choices[i]) == numbers[i] }
    invariant are_answers(shop, repair, request.choices[..at])
    invariant every number, choice in shop.choices {
      answered.has(choice.question_answered())
        == answer_question_of(shop, repair, request.choices[..at], number)
    }

    number =
      shop.choice_number(repair, name) else fail OrderProblem.unknown_choice(request.repair, name)
    choice = shop.choices[number]
    if not answered.add(choice.question_key()) {
      fail OrderProblem.two_answers(request.repair, choice.question, shoe)
    }

    numbers.push(number)
  }

  if undecided { return numbers }

  for first in shop.questions_of(repair) {
    asked = shop.choices[first]
    if not answered.has(asked.question_key()) {
      fail OrderProblem.unanswered(request.repair, asked.question, shop.alternatives(asked), shoe)
    }
  }

  numbers
}
