// A slow, plain model of the program, for tests to compare it with. It follows FORMAT.md and
// README.md, and mustn't call any of the program's code, or one slip could change both.

// The code that FORMAT.md gives for these numbers on each shoe.
pub fn model_code(left: [Int], right: [Int]) -> Text {
  var values = List<Int>(), previous = 0
  for number in Set.of(left + right).keys().sorted() {
    shoes = if not right.has(number) { 0 } else if not left.has(number) { 1 } else { 2 }
    gap = number - previous - 1
    values += model_prefix(gap / 6) + [3 * (gap % 6) + shoes]
    previous = number
  }

  var weighted = 1
  for value in values { weighted = (5 * weighted + value) % 23 }
  values += [values.sum() % 23, weighted]
  values.map(value => "23456789CDFHJKLMNPRTVWX"[value..value + 1]).join("")
}

fn model_prefix(n: Int) -> List<Int> {
  if n == 0 { [] } else { model_prefix((n - 1) / 5) + [18 + (n - 1) % 5] }
}

// Names come from numbers, so repair 2 is `r2`, and choice 15 is `c15`.
pub data ModelChoice { number: Int, repair: Int, question: Text }
pub data ModelShop { repairs: List<Int>, choices: List<ModelChoice> }

pub fn ModelShop.list(self) -> Text {
  @repairs.map(number => "{number} r{number}: repair {number}\n").join("")
    + @choices.map(c => "choice {c.number} R{c.repair}, {c.question}: c{c.number}\n").join("")
}

// Types each choice after its repair. One that has no repair is typed as if it were one.
pub fn ModelShop.typed(self, numbers: [Int]) -> List<Text> {
  made = @choices.filter(choice => numbers.has(choice.number))
  var typed = made.filter(choice => not numbers.has(choice.repair)).map(c => "c{c.number}")
  for repair in @repairs.filter(number => numbers.has(number)) {
    typed.push("r{repair}" + made.filter(c => c.repair == repair).map(c => ":c{c.number}").join(""))
  }

  typed
}

fn ModelChoice.rivals(self, other: ModelChoice) -> Bool {
  @repair == other.repair and @question.lower_ascii() == other.question.lower_ascii()
}

// What follows a shoe's heading, or none if a code with these numbers on a shoe has to be rejected.
pub fn ModelShop.shoe_words(self, numbers: [Int]) -> Text? {
  made = @choices.filter(choice => numbers.has(choice.number))
  for choice in made {
    if not numbers.has(choice.repair) or made.count(other => other.rivals(choice)) > 1 {
      return none
    }
  }

  var words = ""
  for repair in @repairs.sorted().filter(number => numbers.has(number)) {
    words.add("\n  - repair {repair}")
    for choice in @choices.filter(choice => choice.repair == repair).sorted_by(c => c.number) {
      if @choices.any(other => other.rivals(choice) and other.number < choice.number) { continue }

      answer = made.first_where(other => other.rivals(choice)).map(other => ": c{other.number}")
      words.add("\n      {choice.question}{answer else " (not given)"}")
    }
  }

  if words.is_empty() { " no repairs" } else { words }
}

// What `decode` prints, or none if it has to reject the code.
pub fn ModelShop.words(self, left: [Int], right: [Int]) -> Text? {
  "Left shoe:{try @shoe_words(left)}\nRight shoe:{try @shoe_words(right)}\n"
}

// The repair that a number is, or is a choice for.
fn ModelShop.owner(self, number: Int) -> Int {
  @choices.first_where(choice => choice.number == number)?.repair else number
}

// What `--together` prints. It compares numbers, where the program compares words.
pub fn ModelShop.words_together(self, left: [Int], right: [Int]) -> Text? {
  differing = (left + right).filter(n => left.has(n) != right.has(n)).map(n => @owner(n))
  both = left.filter(n => not differing.has(@owner(n)))
  var words = if both.is_empty() { "" } else { "Both shoes:{try @shoe_words(both)}\n" }
  for (side, numbers) in [("Left", left), ("Right", right)] {
    rest = numbers.filter(n => not both.has(n))
    if numbers.is_empty() or not rest.is_empty() {
      words.add("{side} shoe:{try @shoe_words(rest)}\n")
    }
  }

  words
}
