// What holds between the counter and the workshop.
part of main

// Rules 1 and 5, from the counter to the workshop: the code that's printed for an order is
// accepted, and what's printed for it has on each shoe just the repairs and choices that were typed
// for it.
pub proof fn the_workshop_reads_what_was_typed(
  shop: Catalog,
  typed: Encode,
  together: Bool,
  item: ItemNumber,
) {
  claim if encode(shop, typed) returns line {
    line.strip_suffix("\n") is some(code)
      and ticket.decode(code) returns order
      and decode(shop, code, together) returns output
      and shows(shop, order, together, output)
      and order.items_on(:left).has(item)
        == (names_item(shop, typed.left, item) or names_item(shop, typed.both, item))
      and order.items_on(:right).has(item)
        == (names_item(shop, typed.right, item) or names_item(shop, typed.both, item))
  }

  if encode(shop, typed) returns line
      and line.strip_suffix("\n") is some(code)
      and ticket.decode(code) returns order {
    prove is_clear(shop, typed) and is_code_for(shop, typed, line)
    both = requests_in(typed.both)
    clear_requests_make_sense(
      shop,
      requests_in(typed.left) + both,
      typed.undecided,
      order.items_on(:left),
    )
    clear_requests_make_sense(
      shop,
      requests_in(typed.right) + both,
      typed.undecided,
      order.items_on(:right),
    )
    prove is_readable(shop, code)
  }
}

// Rule 3: a code that's accepted is the one that the counter writes, with `--undecided`, when it's
// asked for the repairs and choices in that code.
pub proof fn an_accepted_code_would_be_written(
  shop: Catalog,
  code: Str,
  together: Bool,
  left: [Request],
  right: [Request],
) {
  claim if decode(shop, code, together) succeeds
      and ticket.decode(code) returns order
      and are_requests_for(shop, left, order.items_on(:left))
      and are_requests_for(shop, right, order.items_on(:right)) {
    counter.code_for(shop, left, right, true) returns written
      and written.bytes == code.bytes.map(character => character.upper_ascii())
  }

  if decode(shop, code, together) succeeds
      and ticket.decode(code) returns order
      and are_requests_for(shop, left, order.items_on(:left))
      and are_requests_for(shop, right, order.items_on(:right)) {
    sense_makes_clear_requests(shop, left, order.items_on(:left))
    sense_makes_clear_requests(shop, right, order.items_on(:right))
    prove order.items_on(:left).has(order.jobs[0].item)
      or order.items_on(:right).has(order.jobs[0].item)
    prove left.size + right.size > 0
    if counter.code_for(shop, left, right, true) returns written
        and ticket.decode(written) returns same {
      order.is_settled_by_its_items(same)
      prove ticket.spells(written, ticket.symbols_for(order))
    }
  }
}
