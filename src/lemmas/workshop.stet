// The lemmas behind the workshop's claims and theorems.
part of workshop

// Each choice among the items is there under its question, and there's nothing else.
spec fn has_just_choices(
  chosen: Map<QuestionKey, ChoiceNumber>,
  shop: Catalog,
  items: [ItemNumber],
) -> Bool {
  has_each = every item in items {
    if shop.choices.get(item) is some(choice) { chosen.get(choice.question_answered()) == item }
  }

  has_each and every key, number in chosen {
    items.has(number)
      and shop.choices.get(number) is some(choice)
      and choice.question_answered() == key
  }
}

spec fn are_answers_from(
  chosen: Map<QuestionKey, ChoiceNumber>,
  shop: Catalog,
  repair: RepairNumber,
  answers: [Answer],
) -> Bool {
  any firsts: List<ChoiceNumber> {
    shop.are_questions_of(repair, firsts)
      and answers.size == firsts.size
      and every i, first in firsts { answers[i].is_from(chosen, shop, first) }
  }
}

spec fn Answer.is_from(
  self,
  chosen: Map<QuestionKey, ChoiceNumber>,
  shop: Catalog,
  first: ChoiceNumber,
) -> Bool {
  asked = shop.choices.get(first) else return false
  @question == asked.question
    and if chosen.get(asked.question_answered()) is some(number) {
      shop.choices.get(number) is some(choice) and @choice == choice.name
    } else {
      @choice is none
    }
}

// Looking a question up in `chosen` is as good as searching the shoe's items for its answer.
proof fn answers_are_the_shoes(
  shop: Catalog,
  items: [ItemNumber],
  chosen: Map<QuestionKey, ChoiceNumber>,
  number: RepairNumber,
  task: Task,
) {
  require has_just_choices(chosen, shop, items),
    are_answers_from(chosen, shop, number, task.answers)
  require shop.repair(number) is some(repair) and task.description == repair.description
  claim task.is_for(shop, number, items)
  claim have_no_control_bytes([task])
}

proof fn a_shoe_reads_as_before(before: Catalog, after: Catalog, items: [ItemNumber]) {
  require after.extends(before), is_coherent(before, items)
  claim is_coherent(after, items)
  claim repairs_among(after, items) == repairs_among(before, items)

  filter_same(
    items,
    item => after.repair(item) is not none,
    item => before.repair(item) is not none,
  )
}

// Joins lines into text, with a line break after each.
spec fn ended(lines: [[u8]]) -> [u8] { lines.flat_map(line => line + ['\n']) }

proof fn lines_read_back(lines: [[u8]]) {
  require every line in lines { not line.has('\n') }
  claim ended(lines).parts('\n') == lines + [""]

  if lines.size > 0 {
    lines_read_back(lines[1..])
    prove ended(lines) == lines[0] + ['\n'] + ended(lines[1..])
  }
}

proof fn Work.lines_together_read_back(self) {
  require have_no_control_bytes(@left), have_no_control_bytes(@right)
  claim ended(@lines_together()).parts('\n') == @lines_together() + [""]

  a_section_has_no_breaks("Both shoes:", @on_both())
  a_section_has_no_breaks("Left shoe:", @only_left())
  a_section_has_no_breaks("Right shoe:", @only_right())
  lines_read_back(@lines_together())
}

proof fn a_section_has_no_breaks(heading: [u8], tasks: [Task]) {
  require not heading.has('\n'), have_no_control_bytes(tasks)
  claim every line in optional_section(heading, tasks) { not line.has('\n') }
}

proof fn no_task_is_repeated(shop: Catalog, items: [ItemNumber], tasks: [Task]) {
  require describes(shop, items, tasks)
  require every i in 1..items.size { items[i - 1] < items[i] }
  claim every i, task in tasks {
    every j in 0..i { tasks[j] != task }
  }

  repairs = repairs_among(shop, items)
  prove every i, repair in repairs {
    every j in 0..i { repairs[j] < repair }
  }
}

proof fn counted_once(tasks: [Task], task: Task) {
  require every i, each in tasks {
    every j in 0..i { tasks[j] != each }
  }

  claim tasks.count_of(task) == Int(tasks.has(task))

  if tasks.size > 0 { counted_once(tasks[..tasks.size - 1], task) }
}

proof fn same_task_means_same_work(
  shop: Catalog,
  repair: RepairNumber,
  items: [ItemNumber],
  task: Task,
  other_repair: RepairNumber,
  other_items: [ItemNumber],
  other_task: Task,
) {
  require is_coherent(shop, items), task.is_for(shop, repair, items)
  require is_coherent(shop, other_items), other_task.is_for(shop, other_repair, other_items)
  claim (task == other_task)
    == (repair == other_repair and have_same_choices(shop, repair, items, other_items))

  firsts = shop.questions_of(repair)
  if repair == other_repair {
    answers_follow_the_questions(shop, repair, items, task, firsts)
    answers_follow_the_questions(shop, repair, other_items, other_task, firsts)
    prove every i, first in firsts {
      (task.answers[i] == other_task.answers[i]) == every number, _ in shop.choices {
        if shop.is_same_question(first, number) { items.has(number) == other_items.has(number) }
      }
    }
  }
}

// A repair's questions can be put in order in only one way.
proof fn answers_follow_the_questions(
  shop: Catalog,
  repair: RepairNumber,
  items: [ItemNumber],
  task: Task,
  firsts: [ChoiceNumber],
) {
  require task.is_for(shop, repair, items), shop.are_questions_of(repair, firsts)
  claim task.answers.size == firsts.size
    and every i, first in firsts { task.answers[i].is_for(shop, first, items) }

  prove every others: List<ChoiceNumber> {
    if shop.are_questions_of(repair, others) { identical(others, firsts) }
  } by {
    if shop.are_questions_of(repair, others) {
      same_members_sorted(others, firsts, (a, b) => a < b)
    }
  }
}
