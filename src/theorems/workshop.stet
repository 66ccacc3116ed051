// What holds of the workshop's work when the list gains choices, and with `--together`.
part of workshop

// Rule 6: if a list gains lines for choices, anywhere, a ticket that could be read still can, and
// shows the same repairs on each shoe.
pub proof fn adding_choices_keeps_the_repairs(earlier: Str, later: Str, code: Str) {
  require catalog.adds_only_choices(catalog.lines_of(earlier), catalog.lines_of(later))
  claim if catalog.parse(earlier) returns old_shop
      and catalog.parse(later) returns new_shop
      and work_for(old_shop, code) returns was {
    work_for(new_shop, code) returns now
      and have_same_repairs(was.left, now.left)
      and have_same_repairs(was.right, now.right)
  }

  if catalog.parse(earlier) returns old_shop
      and catalog.parse(later) returns new_shop
      and work_for(old_shop, code) succeeds
      and ticket.decode(code) returns order {
    catalog.more_lines_give_more_choices(
      old_shop,
      new_shop,
      catalog.lines_of(earlier),
      catalog.lines_of(later),
    )
    a_shoe_reads_as_before(old_shop, new_shop, order.items_on(:left))
    a_shoe_reads_as_before(old_shop, new_shop, order.items_on(:right))
  }
}

// Rule 7: what's under `Both shoes:` and under a shoe's own heading is just that shoe's work, with
// nothing lost, added or repeated.
pub proof fn together_keeps_each_shoes_work(shop: Catalog, order: Order, work: Work) {
  require work.is_for(shop, order)
  claim is_permutation(work.on_both() + work.only_left(), work.left)
  claim is_permutation(work.on_both() + work.only_right(), work.right)

  no_task_is_repeated(shop, order.items_on(:left), work.left)
  no_task_is_repeated(shop, order.items_on(:right), work.right)
  permutation_partition(work.left, task => work.right.has(task), task => not work.right.has(task))
  shown = work.on_both() + work.only_right()
  prove every i, task in shown {
    every j in 0..i { shown[j] != task }
  }

  prove every task in shown + work.right { shown.count_of(task) == work.right.count_of(task) } by {
    counted_once(shown, task)
    counted_once(work.right, task)
  }
}

// The program compares words, but what counts is the code: one shoe's task is among the other's
// exactly when the other has that repair too, with the same choices.
pub proof fn a_task_is_shared_just_if_its_work_is(
  shop: Catalog,
  items: [ItemNumber],
  tasks: [Task],
  other_items: [ItemNumber],
  other_tasks: [Task],
) {
  require is_coherent(shop, items), describes(shop, items, tasks)
  require is_coherent(shop, other_items), describes(shop, other_items, other_tasks)
  claim every i, repair in repairs_among(shop, items) {
    other_tasks.has(tasks[i])
      == (other_items.has(repair) and have_same_choices(shop, repair, items, other_items))
  } by {
    others = repairs_among(shop, other_items)
    prove every j, other in others {
      (tasks[i] == other_tasks[j])
        == (repair == other and have_same_choices(shop, repair, items, other_items))
    } by {
      same_task_means_same_work(shop, repair, items, tasks[i], other, other_items, other_tasks[j])
    }
  }
}
