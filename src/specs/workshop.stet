// What the workshop has to be shown for the items in a code.
part of workshop

// Each of a shoe's items is a repair, or a choice for one of its repairs, and no question has
// two.
pub spec fn is_coherent(shop: Catalog, items: [ItemNumber]) -> Bool {
  are_listed = every item in items {
    shop.repair(item) is not none
      or (shop.choices.get(item) is some(choice) and items.has(choice.repair))
  }

  are_listed and every a in items {
    every b in items {
      if shop.is_same_question(a, b) { a == b }
    }
  }
}

pub spec fn Work.is_for(self, shop: Catalog, order: Order) -> Bool {
  describes(shop, order.items_on(:left), @left) and describes(shop, order.items_on(:right), @right)
}

// There's a task for each of the shoe's repairs, in order.
pub spec fn describes(shop: Catalog, items: [ItemNumber], tasks: [Task]) -> Bool {
  repairs = repairs_among(shop, items)
  tasks.size == repairs.size and every i, repair in repairs { tasks[i].is_for(shop, repair, items) }
}

pub spec fn repairs_among(shop: Catalog, items: [ItemNumber]) -> [RepairNumber] {
  items.filter(item => shop.repair(item) is not none)
}

// The task has the repair's description, and an answer for each of its questions, in order.
pub spec fn Task.is_for(self, shop: Catalog, number: RepairNumber, items: [ItemNumber]) -> Bool {
  opaque

  repair = shop.repair(number) else return false
  @description == repair.description and any firsts: List<ChoiceNumber> {
    shop.are_questions_of(number, firsts)
      and @answers.size == firsts.size
      and every i, first in firsts { @answers[i].is_for(shop, first, items) }
  }
}

// The question is spelled as on its first choice's line. It has the name of the shoe's choice for
// that question, and has none only if the shoe has none.
pub spec fn Answer.is_for(self, shop: Catalog, first: ChoiceNumber, items: [ItemNumber]) -> Bool {
  asked = shop.choices.get(first) else return false
  @question == asked.question
    and if @choice is some(name) {
      any item in items {
        shop.is_same_question(first, item) and shop.choices[item].name == name
      }
    } else {
      not any item in items { shop.is_same_question(first, item) }
    }
}

pub spec fn Work.lines(self) -> [[u8]] {
  section("Left shoe:", @left) + section("Right shoe:", @right)
}

// The lines with `--together`. An order for one shoe has the same lines as without it.
pub spec fn Work.lines_together(self) -> [[u8]] {
  if @left.is_empty() or @right.is_empty() { return @lines() }
  optional_section("Both shoes:", @on_both())
    + optional_section("Left shoe:", @only_left())
    + optional_section("Right shoe:", @only_right())
}

pub spec fn Work.on_both(self) -> [Task] { @left.filter(task => @right.has(task)) }
pub spec fn Work.only_left(self) -> [Task] { @left.filter(task => not @right.has(task)) }
pub spec fn Work.only_right(self) -> [Task] { @right.filter(task => not @left.has(task)) }

// A heading with nothing under it is left out.
pub spec fn optional_section(heading: [u8], tasks: [Task]) -> [[u8]] {
  if tasks.is_empty() { [] } else { section(heading, tasks) }
}

// The lines that one heading gets.
pub spec fn section(heading: [u8], tasks: [Task]) -> [[u8]] {
  if tasks.is_empty() { return [heading + " no repairs"] }
  [heading] + tasks.flat_map(task => task.lines())
}

pub spec fn Task.lines(self) -> [[u8]] {
  ["  - " + @description.bytes] + @answers.map(answer => answer.line())
}

pub spec fn Answer.line(self) -> [u8] {
  start = "      " + @question.bytes
  if @choice is some(name) { start + ": " + name.bytes } else { start + " (not given)" }
}

// None of the words can start a line of their own.
pub spec fn have_no_control_bytes(tasks: [Task]) -> Bool {
  every task in tasks {
    has_no_control_bytes(task.description) and every answer in task.answers {
      has_no_control_bytes(answer.question)
        and if answer.choice is some(name) { has_no_control_bytes(name) }
    }
  }
}

pub spec fn have_same_repairs(a: [Task], b: [Task]) -> Bool {
  a.size == b.size and every i in 0..a.size { a[i].description == b[i].description }
}

pub spec fn have_same_choices(
  shop: Catalog,
  repair: RepairNumber,
  a: [ItemNumber],
  b: [ItemNumber],
) -> Bool {
  every number, choice in shop.choices {
    if choice.repair == repair { a.has(number) == b.has(number) }
  }
}
