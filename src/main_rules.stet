// What each command has to print, in terms of what was typed. Only claims use this.
part of main

spec fn mentions(shop: Catalog, arguments: [Text], repair: RepairNumber) -> Bool {
  counter.is_named(shop, split_names(arguments), repair)
}

// The output is one line, with a code for the repairs that were typed for each shoe and no others.
spec fn is_code_for(shop: Catalog, typed: Encode, output: Str) -> Bool {
  code = output.strip_suffix("\n") else return false
  order = ticket.decode(code) catch _ { return false }
  every repair: RepairNumber {
    on_both = mentions(shop, typed.both, repair)
    order.asks_for(repair, :left) == (on_both or mentions(shop, typed.left, repair))
      and order.asks_for(repair, :right) == (on_both or mentions(shop, typed.right, repair))
  }
}

spec fn is_clear(shop: Catalog, typed: Encode) -> Bool {
  left = split_names(typed.left)
  right = split_names(typed.right)
  both = split_names(typed.both)
  left.size + right.size + both.size > 0
    and counter.are_clear(shop, left + both)
    and counter.are_clear(shop, right + both)
}
