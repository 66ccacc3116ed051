// What each command has to print, in terms of what was typed. Only claims use this.
part of main

// The command line and the list that this run read have this answer.
spec fn was_asked_for(output: [u8]) -> Bool {
  any cli.read<Options> returned options {
    any io.read_text(path) returned text {
      is_list_for(options, path)
        and catalog.parse(text) returns shop
        and is_answer(shop, options.command, output)
    }
  }
}

// They have no answer, since the order isn't clear or the code can't be read.
spec fn was_refused() -> Bool {
  any cli.read<Options> returned options {
    any io.read_text(path) returned text {
      is_list_for(options, path)
        and catalog.parse(text) returns shop
        and not has_answer(shop, options.command)
    }
  }
}

spec fn wanted_help() -> Bool {
  any cli.read<Options> failed error { error.reason is :help }
}

spec fn had_bad_command_line() -> Bool { cli.read<Options> failed _ and not wanted_help() }

// The list that the command line asked for is unreadable or breaks a rule.
spec fn had_bad_list() -> Bool {
  any cli.read<Options> returned options {
    is_unreadable = any io.read_text(path) failed _ { is_list_for(options, path) }
    is_unreadable or any io.read_text(path) returned text {
      is_list_for(options, path) and catalog.parse(text) fails
    }
  }
}

spec fn is_list_for(options: Options, path: Path) -> Bool {
  if options.repairs is some(named) { path == named.path() } else { path == default_list }
}

spec fn has_answer(shop: Catalog, command: Command) -> Bool {
  opaque

  match command {
    :encode(typed) => is_clear(shop, typed)
    :decode(code) => is_readable(shop, code.text())
    :list => true
  }
}

spec fn is_answer(shop: Catalog, command: Command, output: [u8]) -> Bool {
  opaque

  match command {
    :encode(typed) => output.utf8() is some(line) and is_code_for(shop, typed, line)
    :decode(code) => ticket.decode(code.text()) returns order and shows(shop, order, output)
    :list => output == shop.listing()
  }
}

spec fn mentions(shop: Catalog, arguments: [Text], repair: RepairNumber) -> Bool {
  counter.is_named(shop, requests_in(arguments), repair)
}

// The output is one line, with a code for just the repairs and choices that were typed for each
// shoe.
spec fn is_code_for(shop: Catalog, typed: Encode, output: Str) -> Bool {
  opaque

  code = output.strip_suffix("\n") else return false
  order = ticket.decode(code) catch _ { return false }
  ticket.is_in_capitals(code) and every repair: RepairNumber {
    on_both = mentions(shop, typed.both, repair)
    order.asks_for(repair, :left) == (on_both or mentions(shop, typed.left, repair))
      and order.asks_for(repair, :right) == (on_both or mentions(shop, typed.right, repair))
  }
}

// There's at least one repair, and what each shoe gets is clear.
spec fn is_clear(shop: Catalog, typed: Encode) -> Bool {
  opaque

  left = requests_in(typed.left)
  right = requests_in(typed.right)
  both = requests_in(typed.both)
  left.size + right.size + both.size > 0
    and counter.are_clear(shop, left + both, typed.undecided)
    and counter.are_clear(shop, right + both, typed.undecided)
}

// The code is valid, and what it holds for each shoe makes sense by the list.
spec fn is_readable(shop: Catalog, code: Str) -> Bool {
  order = ticket.decode(code) catch _ { return false }
  workshop.is_coherent(shop, order.repairs_on(:left))
    and workshop.is_coherent(shop, order.repairs_on(:right))
}

// The output is the left shoe's lines and then the right's, each ending in a line break.
spec fn shows(shop: Catalog, order: Order, output: [u8]) -> Bool {
  opaque

  any work: workshop.Work {
    work.is_for(shop, order) and output.parts('\n') == work.lines() + [""]
  }
}

// Rules 1 and 6, from the counter to the workshop: the code that's printed for an order is
// accepted, and what's printed for it has on each shoe just the repairs and choices that were typed
// for it.
pub proof fn the_workshop_reads_what_was_typed(shop: Catalog, typed: Encode, repair: RepairNumber) {
  claim if encode(shop, typed) returns line {
    line.strip_suffix("\n") is some(code)
      and ticket.decode(code) returns order
      and decode(shop, code) returns output
      and shows(shop, order, output)
      and order.repairs_on(:left).has(repair)
        == (mentions(shop, typed.left, repair) or mentions(shop, typed.both, repair))
      and order.repairs_on(:right).has(repair)
        == (mentions(shop, typed.right, repair) or mentions(shop, typed.both, repair))
  }

  if encode(shop, typed) returns line
      and line.strip_suffix("\n") is some(code)
      and ticket.decode(code) returns order {
    prove is_clear(shop, typed) and is_code_for(shop, typed, line)
    both = requests_in(typed.both)
    clear_requests_make_sense(
      shop,
      requests_in(typed.left) + both,
      typed.undecided,
      order.repairs_on(:left),
    )
    clear_requests_make_sense(
      shop,
      requests_in(typed.right) + both,
      typed.undecided,
      order.repairs_on(:right),
    )
    prove is_readable(shop, code)
  }
}

// What the counter lets through for a shoe is never turned away by the workshop.
proof fn clear_requests_make_sense(
  shop: Catalog,
  requests: [Request],
  undecided: Bool,
  numbers: [RepairNumber],
) {
  require counter.are_clear(shop, requests, undecided)
  require every number: RepairNumber {
    numbers.has(number) == counter.is_named(shop, requests, number)
  }

  claim workshop.is_coherent(shop, numbers)

  prove every number in numbers {
    shop.repair(number) is not none
      or (shop.choices.get(number) is some(choice) and numbers.has(choice.repair))
  } by {
    if requests.first_where(request => request.names(shop, number)) is some(request) {
      prove shop.number_of(request.repair) is some(own) and request.names(shop, own)
    }
  }

  prove every a in numbers {
    every b in numbers {
      if shop.is_same_question(a, b) { a == b }
    }
  } by {
    counter.a_question_has_one_answer(shop, requests, undecided, a, b)
  }
}
