// What the workshop has to be shown for the items in a code. Only claims use this.
part of workshop

// Each of a shoe's items is a repair, or a choice for one of its repairs, and no question has
// two.
pub spec fn is_coherent(shop: Catalog, items: [ItemNumber]) -> Bool {
  are_listed = every item in items {
    shop.repair(item) is not none
      or (shop.choices.get(item) is some(choice) and items.has(choice.repair))
  }

  are_listed and every a in items {
    every b in items {
      if shop.is_same_question(a, b) { a == b }
    }
  }
}

pub spec fn Work.is_for(self, shop: Catalog, order: Order) -> Bool {
  describes(shop, order.items_on(:left), @left) and describes(shop, order.items_on(:right), @right)
}

// There's a task for each of the shoe's repairs, in order.
pub spec fn describes(shop: Catalog, items: [ItemNumber], tasks: [Task]) -> Bool {
  repairs = repairs_among(shop, items)
  tasks.size == repairs.size and every i, repair in repairs { tasks[i].is_for(shop, repair, items) }
}

pub spec fn repairs_among(shop: Catalog, items: [ItemNumber]) -> [RepairNumber] {
  items.filter(item => shop.repair(item) is not none)
}

// The task has the repair's description, and an answer for each of its questions, in order.
pub spec fn Task.is_for(self, shop: Catalog, number: RepairNumber, items: [ItemNumber]) -> Bool {
  opaque

  repair = shop.repair(number) else return false
  @description == repair.description and any firsts: List<ChoiceNumber> {
    shop.are_questions_of(number, firsts)
      and @answers.size == firsts.size
      and every i, first in firsts { @answers[i].is_for(shop, first, items) }
  }
}

// The question is spelled as on its first choice's line. It has the name of the shoe's choice for
// that question, and has none only if the shoe has none.
pub spec fn Answer.is_for(self, shop: Catalog, first: ChoiceNumber, items: [ItemNumber]) -> Bool {
  asked = shop.choices.get(first) else return false
  @question == asked.question
    and if @choice is some(name) {
      any item in items {
        shop.is_same_question(first, item) and shop.choices[item].name == name
      }
    } else {
      not any item in items { shop.is_same_question(first, item) }
    }
}

pub spec fn Work.lines(self) -> [[u8]] {
  section("Left shoe:", @left) + section("Right shoe:", @right)
}

// The lines with `--together`. An order for one shoe has the same lines as without it.
pub spec fn Work.lines_together(self) -> [[u8]] {
  if @left.is_empty() or @right.is_empty() { return @lines() }
  optional_section("Both shoes:", @on_both())
    + optional_section("Left shoe:", @only_left())
    + optional_section("Right shoe:", @only_right())
}

pub spec fn Work.on_both(self) -> [Task] { @left.filter(task => @right.has(task)) }
pub spec fn Work.only_left(self) -> [Task] { @left.filter(task => not @right.has(task)) }
pub spec fn Work.only_right(self) -> [Task] { @right.filter(task => not @left.has(task)) }

// A heading with nothing under it is left out.
pub spec fn optional_section(heading: [u8], tasks: [Task]) -> [[u8]] {
  if tasks.is_empty() { [] } else { section(heading, tasks) }
}

// The lines that one heading gets.
pub spec fn section(heading: [u8], tasks: [Task]) -> [[u8]] {
  if tasks.is_empty() { return [heading + " no repairs"] }
  [heading] + tasks.flat_map(task => task.lines())
}

pub spec fn Task.lines(self) -> [[u8]] {
  ["  - " + @description.bytes] + @answers.map(answer => answer.line())
}

pub spec fn Answer.line(self) -> [u8] {
  start = "      " + @question.bytes
  if @choice is some(name) { start + ": " + name.bytes } else { start + " (not given)" }
}

// None of the words can start a line of their own.
pub spec fn have_no_control_bytes(tasks: [Task]) -> Bool {
  every task in tasks {
    has_no_control_bytes(task.description) and every answer in task.answers {
      has_no_control_bytes(answer.question)
        and if answer.choice is some(name) { has_no_control_bytes(name) }
    }
  }
}

// Rule 6: if a list gains lines for choices, anywhere, a ticket that could be read still can, and
// shows the same repairs on each shoe.
pub proof fn adding_choices_keeps_the_repairs(earlier: Str, later: Str, code: Str) {
  require catalog.adds_only_choices(catalog.lines_of(earlier), catalog.lines_of(later))
  claim if catalog.parse(earlier) returns old_shop
      and catalog.parse(later) returns new_shop
      and work_for(old_shop, code) returns was {
    work_for(new_shop, code) returns now
      and have_same_repairs(was.left, now.left)
      and have_same_repairs(was.right, now.right)
  }

  if catalog.parse(earlier) returns old_shop
      and catalog.parse(later) returns new_shop
      and work_for(old_shop, code) succeeds
      and ticket.decode(code) returns order {
    catalog.more_lines_give_more_choices(
      old_shop,
      new_shop,
      catalog.lines_of(earlier),
      catalog.lines_of(later),
    )
    a_shoe_reads_as_before(old_shop, new_shop, order.items_on(:left))
    a_shoe_reads_as_before(old_shop, new_shop, order.items_on(:right))
  }
}

pub spec fn have_same_repairs(a: [Task], b: [Task]) -> Bool {
  a.size == b.size and every i in 0..a.size { a[i].description == b[i].description }
}

// Rule 7: what's under `Both shoes:` and under a shoe's own heading is just that shoe's work, with
// nothing lost, added or repeated.
pub proof fn together_keeps_each_shoes_work(shop: Catalog, order: Order, work: Work) {
  require work.is_for(shop, order)
  claim is_permutation(work.on_both() + work.only_left(), work.left)
  claim is_permutation(work.on_both() + work.only_right(), work.right)

  no_task_is_repeated(shop, order.items_on(:left), work.left)
  no_task_is_repeated(shop, order.items_on(:right), work.right)
  permutation_partition(work.left, task => work.right.has(task), task => not work.right.has(task))
  shown = work.on_both() + work.only_right()
  prove every i, task in shown {
    every j in 0..i { shown[j] != task }
  }

  prove every task in shown + work.right { shown.count_of(task) == work.right.count_of(task) } by {
    counted_once(shown, task)
    counted_once(work.right, task)
  }
}

// The program compares words, but what counts is the code: one shoe's task is among the other's
// exactly when the other has that repair too, with the same choices.
pub proof fn a_task_is_shared_just_if_its_work_is(
  shop: Catalog,
  items: [ItemNumber],
  tasks: [Task],
  other_items: [ItemNumber],
  other_tasks: [Task],
) {
  require is_coherent(shop, items), describes(shop, items, tasks)
  require is_coherent(shop, other_items), describes(shop, other_items, other_tasks)
  claim every i, repair in repairs_among(shop, items) {
    other_tasks.has(tasks[i])
      == (other_items.has(repair) and have_same_choices(shop, repair, items, other_items))
  } by {
    others = repairs_among(shop, other_items)
    prove every j, other in others {
      (tasks[i] == other_tasks[j])
        == (repair == other and have_same_choices(shop, repair, items, other_items))
    } by {
      same_task_means_same_work(shop, repair, items, tasks[i], other, other_items, other_tasks[j])
    }
  }
}

pub spec fn have_same_choices(
  shop: Catalog,
  repair: RepairNumber,
  a: [ItemNumber],
  b: [ItemNumber],
) -> Bool {
  every number, choice in shop.choices {
    if choice.repair == repair { a.has(number) == b.has(number) }
  }
}
