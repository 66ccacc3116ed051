// The workshop's side: from a ticket code to the repairs and choices in plain words.
part specs/workshop, theorems/workshop, lemmas/workshop

import ./catalog { Catalog, ChoiceNumber, QuestionKey, RepairNumber, has_no_control_bytes }
import ./order { ItemNumber, Order }
import ./ticket

// The repairs that each shoe needs.
pub data Work { left: List<Task>, right: List<Task> }

// A repair has an answer for each of its questions, even if no choice was made.
pub data Task { description: Text, answers: List<Answer> }
pub data Answer { question: Text, choice: Text? }

pub type CodeProblem =
  | invalid(ticket.Rejection)
  | unlisted_item(ItemNumber)
  | choice_without_repair
  | two_answers

// No message says what the code may have been meant to be, or names a repair or a choice in it.
pub fn CodeProblem.message(self) -> Text {
  match self {
    :invalid(:unknown_character(position)) => "character {position} is never used in a code"
    :invalid(:too_short) => "it's too short"
    :invalid(:failed_check) => "its check characters don't match the rest"
    :invalid(:not_an_order) => "it doesn't stand for any order"
    :unlisted_item(number) => "repair {number} isn't in the list"
    :choice_without_repair => "it has a choice without its repair"
    :two_answers => "it has two answers to one question"
  }
}

pub fn work_for(shop: Catalog, code: Str) -> Work {
  // Work is shown only for a valid code, and each shoe gets what the code has for it.
  claim if succeeds { result.is_for(shop, ticket.decode(code)) }

  claim if succeeds {
    have_no_control_bytes(result.left) and have_no_control_bytes(result.right)
  }

  // A valid code is turned away only if it makes no sense by the list.
  claim if ticket.decode(code) returns order {
    succeeds
      == (is_coherent(shop, order.items_on(:left)) and is_coherent(shop, order.items_on(:right)))
  }

  order = ticket.decode(code) catch rejection { fail CodeProblem.invalid(rejection) }
  Work {
    left: tasks_for(shop, order.items_on(:left)),
    right: tasks_for(shop, order.items_on(:right)),
  }
}

// Returns a task for each repair among one shoe's items. The choices among them become its answers.
fn tasks_for(shop: Catalog, items: [ItemNumber]) -> List<Task> {
  claim succeeds == is_coherent(shop, items)
  claim if succeeds {
    describes(shop, items, result) and have_no_control_bytes(result)
  }

  chosen = choices_among(shop, items)
  var tasks = List<Task>()
  for at, item in items {
    invariant tasks.size == repairs_among(shop, items[..at]).size
    invariant every i, done in repairs_among(shop, items[..at]) {
      tasks[i].is_for(shop, done, items)
    }

    repair = shop.repair(item) else continue
    task = Task { description: repair.description, answers: answers_for(shop, item, chosen) }
    proof answers_are_the_shoes(shop, items, chosen, item, task)
    tasks.push(task)
  }

  tasks
}

// Returns the choice that was made for each question that has one.
fn choices_among(shop: Catalog, items: [ItemNumber]) -> Map<QuestionKey, ChoiceNumber> {
  claim succeeds == is_coherent(shop, items)
  claim if succeeds { has_just_choices(result, shop, items) }

  on_shoe = Set.of(items)
  var chosen = Map<QuestionKey, ChoiceNumber>()
  for at, item in items {
    invariant has_just_choices(chosen, shop, items[..at])
    invariant every done in items[..at] {
      shop.repair(done) is not none
        or (shop.choices.get(done) is some(choice) and items.has(choice.repair))
    }

    if shop.repair(item) is not none { continue }

    choice = shop.choices.get(item) else fail CodeProblem.unlisted_item(item)
    if not on_shoe.has(choice.repair) { fail CodeProblem.choice_without_repair }
    if chosen.get_or_insert(choice.question_key(), item) != item { fail CodeProblem.two_answers }
  }

  chosen
}

fn answers_for(
  shop: Catalog,
  repair: RepairNumber,
  chosen: Map<QuestionKey, ChoiceNumber>,
) -> List<Answer> {
  proved require every _, number in chosen { shop.choices.has(number) }
  claim are_answers_from(chosen, shop, repair, result)

  firsts = shop.questions_of(repair)
  var answers = List<Answer>()
  for at, first in firsts {
    invariant answers.size == at
      and every i in 0..at { answers[i].is_from(chosen, shop, firsts[i]) }

    asked = shop.choices[first]
    choice = chosen.get(asked.question_key()).map(number => shop.choices[number].name)
    answers.push(Answer { question: asked.question, choice })
  }

  answers
}

pub fn Work.in_words(self) -> Text {
  // Each shoe's repairs are under that shoe's heading, each repair's answers are under that repair,
  // and there's nothing else.
  claim if have_no_control_bytes(@left) and have_no_control_bytes(@right) {
    result.parts('\n') == @lines() + [""]
  }

  proof if have_no_control_bytes(@left) and have_no_control_bytes(@right) {
    lines_read_back(@lines())
  }

  section_in_words("Left shoe:", @left) + section_in_words("Right shoe:", @right)
}

// Shows the tasks that both shoes get once. A task is a repair with all of its answers, so a repair
// whose answers differ stays under each shoe.
pub fn Work.in_words_together(self) -> Text {
  claim if have_no_control_bytes(@left) and have_no_control_bytes(@right) {
    result.parts('\n') == @lines_together() + [""]
  }

  proof if have_no_control_bytes(@left) and have_no_control_bytes(@right) {
    @lines_together_read_back()
  }

  // A shoe with no work has to say so, and then nothing is shared.
  if @left.is_empty() or @right.is_empty() { return @in_words() }

  (both, only_left, only_right) = @split_by_shoes()
  section_unless_empty("Both shoes:", both)
    + section_unless_empty("Left shoe:", only_left)
    + section_unless_empty("Right shoe:", only_right)
}

// Returns the tasks for both shoes, for the left alone and for the right alone.
fn Work.split_by_shoes(self) -> (List<Task>, List<Task>, List<Task>) {
  claim identical(result.0, @on_both())
  claim identical(result.1, @only_left())
  claim identical(result.2, @only_right())

  on_left = Set.of(@left)
  on_right = Set.of(@right)

  // Sets find the same tasks as the specs' searches do, and stay quick for a large order.
  proof filter_same(@left, task => on_right.has(task), task => @right.has(task))
  proof filter_same(@left, task => not on_right.has(task), task => not @right.has(task))
  proof filter_same(@right, task => not on_left.has(task), task => not @left.has(task))

  both = @left.filter(task => on_right.has(task))
  only_left = @left.filter(task => not on_right.has(task))
  only_right = @right.filter(task => not on_left.has(task))
  (both, only_left, only_right)
}

fn section_unless_empty(heading: Str, tasks: [Task]) -> Text {
  claim result == ended(optional_section(heading, tasks))

  if tasks.is_empty() { "" } else { section_in_words(heading, tasks) }
}

fn section_in_words(heading: Str, tasks: [Task]) -> Text {
  claim result == ended(section(heading, tasks))

  if tasks.is_empty() { return "{heading} no repairs\n" }

  var text = "{heading}\n"
  for at, task in tasks {
    invariant text == "{heading}\n".bytes + ended(tasks[..at].flat_map(done => done.lines()))

    text.add(task.in_words())
  }

  text
}

fn Task.in_words(self) -> Text {
  claim result == ended(@lines())

  var text = "  - {@description}\n"
  for at, answer in @answers {
    invariant text == "  - {@description}\n".bytes + ended(@answers[..at].map(done => done.line()))

    if answer.choice is some(name) {
      text.add("      {answer.question}: {name}\n")
    } else {
      text.add("      {answer.question} (not given)\n")
    }
  }

  text
}
