// The questions that a repair asks of the customer, and the choices that answer them.
part of catalog

// The question and the name are spelled as on the choice's own line.
pub data Choice { repair: RepairNumber, question: Text, name: Text }

// Two choices answer the same question if they have the same key.
pub type QuestionKey = (RepairNumber, Text)

pub fn Choice.question_key(self) -> QuestionKey { (@repair, unicode.name_key(@question)) }

// A choice's line, before its repair has been looked up.
data ChoiceLine { number: ChoiceNumber, repair: Text, question: Text, name: Text }

fn is_choice_line(line: Str) -> Bool {
  claim if result { repair_in(line) is none } else { choice_in(line) is none }

  line.starts_with("choice ") or line.starts_with("choice\t")
}

// Reads `choice NUMBER REPAIR, QUESTION: NAME`.
fn parse_choice(line: Str) -> ChoiceLine {
  proved require is_choice_line(line)
  claim succeeds == (choice_in(line) is some(entry) and entry.is_allowed())
  claim if succeeds {
    result.is_on(line)
      and has_no_control_bytes(result.question)
      and has_no_control_bytes(result.name)
  }

  rest = unicode.trim(line["choice".size..])
  (digits, subject, name) = split_line(rest) else fail LineProblem.malformed_choice
  (repair, some(untrimmed)) = subject.cut(',') else fail LineProblem.malformed_choice
  question = unicode.trim(untrimmed)
  if question.is_empty() { fail LineProblem.malformed_choice }

  number = parse_number(digits) else fail LineProblem.bad_choice_number
  if question.has(',') or name.has(',') or name.has(':') { fail LineProblem.separator_in_choice }
  if not is_printable(question) or not is_printable(name) { fail LineProblem.unprintable_choice }

  // The question needs no test for a colon, since it comes from before the line's first one.
  proof a_name_has_no_colon(rest)
  prove not subject.has(':')
  prove not untrimmed.has(':')
  proof trimming_adds_nothing(untrimmed, ':')

  ChoiceLine { number, repair: unicode.trim(repair), question, name }
}

fn Catalog.add_choice(edit self, take line: ChoiceLine) {
  proved require has_no_control_bytes(line.question) and has_no_control_bytes(line.name)
  claim succeeds == (old self).has_room_for_choice(line)
  claim if succeeds { @adds_choice_to(old self, line) }

  repair = @repair_number(line.repair) else fail LineProblem.no_such_repair
  name = (repair, unicode.name_key(line.name))
  if @repairs.has(line.number) { fail LineProblem.repeated_repair_number }
  if @choices.has(line.number) { fail LineProblem.repeated_choice_number }
  if @by_choice_name.has(name) { fail LineProblem.repeated_choice_name }

  edit questions = @questions.get_or_insert(repair, Map())
  edit lowest = questions.get_or_insert(unicode.name_key(line.question), line.number)
  lowest = min(lowest, line.number)
  @by_choice_name[name] = line.number
  @choices[line.number] = Choice { repair, question: line.question, name: line.name }
}

// Ignores case, and spaces around the name.
pub fn Catalog.choice_number(self, repair: RepairNumber, name: Str) -> ChoiceNumber? {
  claim result == @choice_called(repair, name)

  @by_choice_name.get((repair, unicode.name_key(name)))
}

// Returns the names of all the choices for this one's question, in the file's order.
pub fn Catalog.alternatives(self, choice: Choice) -> List<Text> {
  key = choice.question_key()
  @choices.values().filter(other => other.question_key() == key).map(other => other.name)
}

// Returns a repair's questions in order, each as its choice with the lowest number.
pub fn Catalog.questions_of(self, repair: RepairNumber) -> List<ChoiceNumber> {
  claim @are_questions_of(repair, result)

  questions = @questions.get(repair) else return []
  firsts = questions.values().sorted()
  proof lowest_choices_are_the_questions(self, repair, questions, firsts)
  firsts
}
