// A bank of questions, and the skip conditions that link them. A question is known by its place in
// the bank, and an answer by its number: a choice's place in its list, or else the number itself.
// All written answers are 0, since nothing can turn on their words.

pub type Seconds = Int where 1 <= it <= 600
pub type Scale = choices(List<Text>) | number(highest: u8, unit: Text) | written

// It's passed by someone who reached the lead-in, and gave one of these answers.
pub data Condition { lead_in: Size, answers: List<Size> }

// One that `is_own` was written by the designer. One that `is_known` is answered from records, by
// those who'd otherwise be asked it.
pub data Question {
  code: Text,
  title: Text,
  topic: Text,
  wording: Text,
  keywords: Text = "",
  seconds: Seconds,
  scale: Scale,
  conditions: List<Condition> = [],
  is_own: Bool = false,
  is_known: Bool = false,
}

// All the bank's questions have been tested, and none of the designer's.
pub fn Question.is_untested(self) -> Bool { @is_own }

// What it takes of each person who reaches it.
pub fn Question.seconds_taken(self) -> Int {
  if @is_known { 0 } else { @seconds }
}

pub fn Question.answer_count(self) -> Size {
  match @scale {
    :choices(labels) => labels.size
    :number(highest, _) => Size(highest) + 1
    :written => 1
  }
}

// A question that takes a number or a written answer has none.
pub fn Question.labels(self) -> [Text] {
  if @scale is :choices(labels) { labels } else { [] }
}

pub fn Condition.accepts(self, answers: [Size]) -> Bool {
  claim result == (@lead_in < answers.size and @answers.has(answers[@lead_in]))

  answers.get(@lead_in) is some(answer) and @answers.has(answer)
}

// A condition looks back to an earlier question, so routes can't go in a circle, and it names only
// answers which that question offers. A written answer offers none to name.
pub fn fits(condition: Condition, questions: [Question], at: Size) -> Bool {
  condition.lead_in < at <= questions.size
    and questions[condition.lead_in].scale is not :written
    and condition.answers.all(answer => answer < questions[condition.lead_in].answer_count())
}

spec fn has_distinct_labels(question: Question) -> Bool {
  every later, label in question.labels() {
    every earlier in 0..later { question.labels()[earlier] != label }
  }
}

pub type Bank { pub readonly questions: List<Question> }
  claim every question in @questions { question.answer_count() > 0 }
  claim every at, question in @questions {
    every condition in question.conditions { fits(condition, @questions, at) }
  }
  // A saved tray names questions by code, so a code mustn't stand for two.
  claim every later in 0..@questions.size {
    every earlier in 0..later { @questions[earlier].code != @questions[later].code }
  }
  // Nobody could tell two choices apart if they had the same label.
  claim every question in @questions { has_distinct_labels(question) }

pub type Misfit = no_answers | repeated_label | bad_condition | code_in_use

pub fn Bank.new() -> Bank { Bank { questions: [] } }

pub fn Bank.size(self) -> Size { @questions.size }

pub fn Bank.find(self, code: Str) -> Size? {
  claim every at: Size {
    (result == at) == (at < @size() and @questions[at].code == code)
  }

  @questions.find_where(question => question.code == code)
}

pub fn Bank.add(edit self, question: Question) {
  claim succeeds
    == (question.answer_count() > 0
      and has_distinct_labels(question)
      and (every it in question.conditions { fits(it, old @questions, old @size()) })
      and every other in old @questions { other.code != question.code })
  claim if succeeds { @questions == old @questions + [question] } else { identical(self, old self) }

  @check_new(question)
  @questions.push(question)
}

fn Bank.check_new(self, question: Question) {
  if question.answer_count() == 0 { fail Misfit.no_answers }
  for at, label in question.labels() {
    if question.labels()[..at].has(label) { fail Misfit.repeated_label }
  }

  if not question.conditions.all(condition => fits(condition, @questions, @size())) {
    fail Misfit.bad_condition
  }

  if @find(question.code) is not none { fail Misfit.code_in_use }
}

pub fn Bank.places(self) -> List<Size> {
  claim result.size == @questions.size and every i, at in result { at == i }

  List.filled_by(@size(), at => at)
}

// Whether this is one answer to each question, from among those that it offers.
pub fn Bank.offers(self, answers: [Size]) -> Bool {
  answers.size == @size() and @places().all(at => answers[at] < @questions[at].answer_count())
}

// Accepts the numbers from `low` to `high`, with both included.
pub fn Condition.between(lead_in: Size, low: Size, high: Size) -> Condition {
  claim result.lead_in == lead_in
  claim every answer: Size { result.answers.has(answer) == (low <= answer <= high) }

  answers: List<Size> = List.filled_by(max(Int(high) + 1 - low, 0), step => low + step)
  prove every answer: Size {
    if low <= answer <= high { answers[answer - low] == answer }
  }

  Condition { lead_in, answers }
}

// Puts one more condition on a question. Returns false, and changes nothing, if it doesn't fit.
pub fn Bank.narrow(edit self, at: Size, condition: Condition) -> ignorable Bool {
  claim result == (at < old @size() and fits(condition, old @questions, at))
  claim if result {
    @questions == (old @questions).with_item_at(at, Question {
      ..old @questions[at],
      conditions: old @questions[at].conditions + [condition],
    })
  } else {
    identical(self, old self)
  }

  if at >= @size() or not fits(condition, @questions, at) { return false }
  @questions[at].conditions.push(condition)
  true
}

// Returns the bank with just these questions known, and nothing else changed.
pub fn Bank.knowing(self, codes: [Text]) -> Bank {
  claim result.size() == @size() and every at, it in @questions {
    result.questions[at] == Question { ..it, is_known: codes.has(it.code) }
  }

  Bank { questions: @questions.map(it => Question { ..it, is_known: codes.has(it.code) }) }
}

// Where a question is once another has been put in at `gap`.
pub fn shifted(at: Size, gap: Size) -> Size {
  if at < gap { at } else { at + 1 }
}

fn Question.with_gap_at(self, gap: Size) -> Question {
  conditions = @conditions.map(it => Condition { ..it, lead_in: shifted(it.lead_in, gap) })
  Question { ..self, conditions }
}

// Puts a question in among the others, whose conditions stay about the lead-ins that they had.
pub fn Bank.insert(edit self, gap: Size, question: Question) {
  require gap <= @size() and question.conditions.is_empty()
  claim if succeeds {
    @size() == old @size() + 1
      and @questions[gap] == question
      and every at, other in old @questions {
        @questions[shifted(at, gap)] == other.with_gap_at(gap)
      }
  } else {
    identical(self, old self)
  }

  @check_new(question)
  var questions = @questions.map(it => it.with_gap_at(gap))

  // The bank's claims turn on scales and codes, which moving a lead-in leaves alone.
  prove every at, it in questions {
    it.scale == @questions[at].scale and it.code == @questions[at].code
  }

  // The others have answers because their scales are as they were, and this one by `check_new`.
  prove question.answer_count() > 0
  questions.insert(gap, question)

  // Each scale is now one place on, if it's past the gap, and so is each condition's lead-in.
  prove every at, it in questions {
    it.scale
      == if at == gap {
        question.scale
      } else {
        @questions[if at < gap { at } else { at - 1 }].scale
      }
  }

  @questions = questions
}
