// What each command has to print, in terms of what was typed.
part of main

// The command line and the list that this run read call for this output.
spec fn is_output_of_this_run(output: [u8]) -> Bool {
  any cli.read<Options> returned options {
    any io.read_text(path) returned text {
      is_list_for(options, path)
        and catalog.parse(text) returns shop
        and is_output_for(shop, options.command, output)
    }
  }
}

// They call for no output, since the order isn't clear or the code can't be read.
spec fn was_refused() -> Bool {
  any cli.read<Options> returned options {
    any io.read_text(path) returned text {
      is_list_for(options, path)
        and catalog.parse(text) returns shop
        and not has_output(shop, options.command)
    }
  }
}

spec fn wanted_help() -> Bool {
  any cli.read<Options> failed error { error.reason is :help }
}

spec fn had_bad_command_line() -> Bool { cli.read<Options> failed _ and not wanted_help() }

// The list that the command line asked for is unreadable or breaks a rule.
spec fn had_bad_list() -> Bool {
  any cli.read<Options> returned options {
    is_unreadable = any io.read_text(path) failed _ { is_list_for(options, path) }
    is_unreadable or any io.read_text(path) returned text {
      is_list_for(options, path) and catalog.parse(text) fails
    }
  }
}

spec fn is_list_for(options: Options, path: Path) -> Bool {
  if options.repairs is some(named) { path == named.path() } else { path == default_list }
}

spec fn has_output(shop: Catalog, command: Command) -> Bool {
  opaque

  match command {
    :encode(typed) => is_clear(shop, typed)
    :decode(code, _) => is_readable(shop, code.text())
    :list => true
  }
}

spec fn is_output_for(shop: Catalog, command: Command, output: [u8]) -> Bool {
  opaque

  match command {
    :encode(typed) => output.utf8() is some(line) and is_code_for(shop, typed, line)
    :decode(code, layout) => {
      ticket.decode(code.text()) returns order and shows(shop, order, layout.together, output)
    }
    :list => output == shop.listing()
  }
}

spec fn names_item(shop: Catalog, arguments: [Text], item: ItemNumber) -> Bool {
  counter.is_named(shop, requests_in(arguments), item)
}

// The output is one line, with a code for just the repairs and choices that were typed for each
// shoe.
spec fn is_code_for(shop: Catalog, typed: Encode, output: Str) -> Bool {
  opaque

  code = output.strip_suffix("\n") else return false
  order = ticket.decode(code) catch _ { return false }
  ticket.is_in_capitals(code) and every item: ItemNumber {
    on_both = names_item(shop, typed.both, item)
    order.has_item(item, :left) == (on_both or names_item(shop, typed.left, item))
      and order.has_item(item, :right) == (on_both or names_item(shop, typed.right, item))
  }
}

// There's at least one repair, and what each shoe gets is clear.
spec fn is_clear(shop: Catalog, typed: Encode) -> Bool {
  opaque

  left = requests_in(typed.left)
  right = requests_in(typed.right)
  both = requests_in(typed.both)
  left.size + right.size + both.size > 0
    and counter.are_clear(shop, left + both, typed.undecided)
    and counter.are_clear(shop, right + both, typed.undecided)
}

// The code is valid, and what it holds for each shoe makes sense by the list.
spec fn is_readable(shop: Catalog, code: Str) -> Bool {
  order = ticket.decode(code) catch _ { return false }
  workshop.is_coherent(shop, order.items_on(:left))
    and workshop.is_coherent(shop, order.items_on(:right))
}

// The output is the lines for the order's work, each ending in a line break.
spec fn shows(shop: Catalog, order: Order, together: Bool, output: [u8]) -> Bool {
  opaque

  any work: workshop.Work {
    lines = if together { work.lines_together() } else { work.lines() }
    work.is_for(shop, order) and output.parts('\n') == lines + [""]
  }
}

// There's a request for each repair among the items, by its name in the list, with the names of
// its choices among them.
spec fn are_requests_for(shop: Catalog, requests: [Request], items: [ItemNumber]) -> Bool {
  opaque

  repairs = workshop.repairs_among(shop, items)
  requests.size == repairs.size
    and every i, number in repairs { is_request_for(shop, requests[i], number, items) }
}

spec fn is_request_for(
  shop: Catalog,
  request: Request,
  repair: RepairNumber,
  items: [ItemNumber],
) -> Bool {
  opaque

  made = choices_for(shop, repair, items)
  shop.repair(repair) is some(listed)
    and request.repair == listed.name
    and request.choices.size == made.size
    and every i, number in made {
      shop.choices.get(number) is some(choice) and request.choices[i] == choice.name
    }
}

spec fn choices_for(shop: Catalog, repair: RepairNumber, items: [ItemNumber]) -> [ChoiceNumber] {
  items.filter(item => shop.choices.get(item) is some(choice) and choice.repair == repair)
}
