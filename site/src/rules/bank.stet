// A bank of questions, and the skip conditions that link them. A question is known by its place in
// the bank, and an answer by its number: a choice's place in its list, or else the number itself.

pub type Seconds = Int where 1 <= it <= 600
pub type Scale = choices(List<Text>) | number(highest: u8, unit: Text)

// It's passed by someone who was asked the lead-in, and gave one of these answers.
pub data Condition { lead_in: Size, answers: List<Size> }

pub data Question {
  code: Text,
  title: Text,
  topic: Text,
  wording: Text,
  keywords: Text = "",
  seconds: Seconds,
  scale: Scale,
  conditions: List<Condition> = [],
}

pub fn Question.answer_count(self) -> Size {
  match @scale {
    :choices(labels) => labels.size
    :number(highest, _) => Size(highest) + 1
  }
}

pub fn Condition.accepts(self, answers: [Size]) -> Bool {
  claim result == (@lead_in < answers.size and @answers.has(answers[@lead_in]))

  answers.get(@lead_in) is some(answer) and @answers.has(answer)
}

// A condition looks back to an earlier question, so routes can't go in a circle, and it names only
// answers which that question offers.
fn fits(condition: Condition, questions: [Question], at: Size) -> Bool {
  condition.lead_in < at <= questions.size
    and condition.answers.all(answer => answer < questions[condition.lead_in].answer_count())
}

pub type Bank { pub readonly questions: List<Question> }
  claim every question in @questions { question.answer_count() > 0 }
  claim every at, question in @questions {
    every condition in question.conditions { fits(condition, @questions, at) }
  }

pub type Misfit = no_answers | bad_condition

pub fn Bank.new() -> Bank { Bank { questions: [] } }

pub fn Bank.size(self) -> Size { @questions.size }

pub fn Bank.find(self, code: Str) -> Size? {
  @questions.find_where(question => question.code == code)
}

pub fn Bank.add(edit self, question: Question) {
  claim if succeeds { @questions == old @questions + [question] } else { identical(self, old self) }

  if question.answer_count() == 0 { fail Misfit.no_answers }
  if not question.conditions.all(condition => fits(condition, @questions, @size())) {
    fail Misfit.bad_condition
  }

  @questions.push(question)
}

pub fn Bank.places(self) -> List<Size> {
  claim result.size == @questions.size and every i, at in result { at == i }

  List.filled_by(@size(), at => at)
}

// Whether this is one answer to each question, from among those that it offers.
pub fn Bank.offers(self, answers: [Size]) -> Bool {
  answers.size == @size() and @places().all(at => answers[at] < @questions[at].answer_count())
}

// Accepts the numbers from `low` to `high`, with both included.
pub fn Condition.between(lead_in: Size, low: Size, high: Size) -> Condition {
  Condition { lead_in, answers: List.filled_by(max(Int(high) + 1 - low, 0), step => low + step) }
}

// Puts one more condition on a question. Returns false, and changes nothing, if it doesn't fit.
pub fn Bank.narrow(edit self, at: Size, condition: Condition) -> ignorable Bool {
  claim result == (at < old @size() and fits(condition, old @questions, at))
  claim if result {
    @questions == (old @questions).with_item_at(at, Question {
      ..old @questions[at],
      conditions: old @questions[at].conditions + [condition],
    })
  } else {
    identical(self, old self)
  }

  if at >= @size() or not fits(condition, @questions, at) { return false }
  @questions[at].conditions.push(condition)
  true
}
