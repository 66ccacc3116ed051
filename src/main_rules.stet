// What each command has to print, in terms of what was typed. Only claims use this.
part of main

spec fn mentions(shop: Catalog, arguments: [Text], repair: RepairNumber) -> Bool {
  counter.is_named(shop, split_names(arguments), repair)
}

// The output is one line, with a code for the repairs that were typed for each shoe and no others.
spec fn is_code_for(shop: Catalog, typed: Encode, output: Str) -> Bool {
  code = output.strip_suffix("\n") else return false
  order = ticket.decode(code) catch _ { return false }
  every repair: RepairNumber {
    on_both = mentions(shop, typed.both, repair)
    order.asks_for(repair, :left) == (on_both or mentions(shop, typed.left, repair))
      and order.asks_for(repair, :right) == (on_both or mentions(shop, typed.right, repair))
  }
}

spec fn is_clear(shop: Catalog, typed: Encode) -> Bool {
  left = split_names(typed.left)
  right = split_names(typed.right)
  both = split_names(typed.both)
  left.size + right.size + both.size > 0
    and counter.are_clear(shop, left + both)
    and counter.are_clear(shop, right + both)
}

// The code is valid, and its repairs are all in the list.
spec fn is_readable(shop: Catalog, code: Str) -> Bool {
  order = ticket.decode(code) catch _ { return false }
  every job in order.jobs { shop.repair(job.repair) is not none }
}

// The output is the left shoe's lines and then the right's, each ending in a line break.
spec fn shows(shop: Catalog, order: Order, output: [u8]) -> Bool {
  lines = output.parts('\n')
  left = order.repairs_on(:left)
  right = order.repairs_on(:right)
  lines.size == left.size + right.size + 3
    and is_section(shop, "Left shoe:", left, lines[..left.size + 1])
    and is_section(shop, "Right shoe:", right, lines[left.size + 1..lines.size - 1])
    and lines[lines.size - 1].is_empty()
}

spec fn is_section(shop: Catalog, heading: [u8], repairs: [RepairNumber], lines: [[u8]]) -> Bool {
  lines.size == repairs.size + 1
    and lines[0] == (if repairs.is_empty() { heading + " no repairs" } else { heading })
    and every i, number in repairs {
      shop.repair(number) is some(repair) and lines[i + 1] == "  - " + repair.description.bytes
    }
}

// Rule 1, from the counter to the workshop: the code that's printed for an order is accepted, and
// what's printed for it has on each shoe just the repairs that were typed for that shoe.
pub proof fn the_workshop_reads_what_was_typed(shop: Catalog, typed: Encode, repair: RepairNumber) {
  claim if encode(shop, typed) returns line {
    line.strip_suffix("\n") is some(code)
      and ticket.decode(code) returns order
      and decode(shop, code) returns output
      and shows(shop, order, output)
      and order.repairs_on(:left).has(repair)
        == (mentions(shop, typed.left, repair) or mentions(shop, typed.both, repair))
      and order.repairs_on(:right).has(repair)
        == (mentions(shop, typed.right, repair) or mentions(shop, typed.both, repair))
  }
}
