// Writing, editing and deleting the designer's own questions. `bank` is the bank without them.
part of draft

// `breaks` has the conditions that stand in the way.
pub type Refusal = bad_form(List<Problem>) | too_many | deleted | breaks(List<Filter>)

// An id that no question or choice has ever had, so that a form that was left open can't take a new
// one for the one that it was opened on.
fn Draft.free_id(self) -> Size { max(@last_id, highest_id(@questions)) + 1 }

fn highest_id(questions: [OwnQuestion]) -> Size {
  questions.flat_map(question => [question.id] + question.choices.map(it => it.id)).max() else 0
}

fn Draft.set_questions(edit self, take questions: OwnQuestions) {
  @last_id = max(@free_id() - 1, highest_id(questions))
  @questions = questions
}

// Saves a new question, and picks it.
pub fn Draft.write(edit self, bank: Bank, form: QuestionForm) {
  if @questions.size >= own.max_questions { fail Refusal.too_many }
  question = read_form(bank, @questions, form, @free_id(), @free_id() + 1)
  @set_questions(own.placed(bank, @questions, question, form.place()) else panic("it was checked"))
  @pick(question.code())
}

// Saves what was changed in a question's form since that was opened.
pub fn Draft.rewrite(edit self, bank: Bank, id: Size, opened: QuestionForm, typed: QuestionForm) {
  at = @questions.find_where(it => it.id == id) else fail Refusal.deleted
  was = copy @questions[at]
  newest = QuestionForm.showing(own.merged(bank, @questions), was)
  form = typed.over(opened, newest)
  others = @questions[..at] + @questions[at + 1..]
  now = read_form(bank, others, form, id, @free_id())
  questions = if form.after == newest.after {
    others[..at] + [OwnQuestion { ..now, after: was.after }] + others[at..]
  } else {
    own.placed(bank, others, now, form.place()) else panic("it was checked")
  }

  @filters = carried_over(@filters, was, now, own.merged(bank, questions))
  @set_questions(questions)
}

// Returns the filters as they read once a question has been edited, if they all fit the edited bank.
fn carried_over(filters: [Filter], was: OwnQuestion, now: OwnQuestion, edited: Bank) -> List<Filter> {
  broken = filters.filter(it => it.relabeled(was, now)?.place_in(edited) is none)
  if not broken.is_empty() { fail Refusal.breaks(broken) }
  filters.map(it => it.relabeled(was, now) else panic("it isn't broken"))
}

// Returns none if a choice that it ticks has been removed.
fn Filter.relabeled(self, was: OwnQuestion, now: OwnQuestion) -> Filter? {
  if @lead_in != was.code() { return self }
  ids = (try @answers_to(was.question())).map(answer => was.choices[answer].id)
  if not ids.all(id => now.choices.any(it => it.id == id)) { return none }
  answers: List<Size> = ids.map(id => now.choices.find_where(it => it.id == id) else panic("it's there"))
  Filter { ..self, answers, meaning: :labels(answers.map(answer => now.choices[answer].label)) }
}

// The conditions on other questions that have this one as their lead-in.
pub fn Draft.filters_about(self, id: Size) -> List<Filter> {
  @filters.filter(it => it.lead_in == own.code_of(id) and it.question != it.lead_in)
}

pub fn Draft.delete(edit self, id: Size) {
  spec code = own.code_of(id)
  claim fails == any it in old @filters { it.lead_in == code and it.question != code }
  claim if fails { self == old self }
  claim if succeeds {
    @questions == old @questions.filter(it => it.id != id)
      and @picks == old @picks.filter(it => it != code)
      and @filters == old @filters.filter(it => it.question != code)
  }

  broken = @filters_about(id)
  if not broken.is_empty() { fail Refusal.breaks(broken) }
  @set_questions(@questions.filter(it => it.id != id))
  @picks.retain(it => it != own.code_of(id))
  @filters.retain(it => it.question != own.code_of(id))
}

fn read_form(
  bank: Bank,
  others: [OwnQuestion],
  form: QuestionForm,
  id: Size,
  free_id: Size,
) -> OwnQuestion {
  problems = form.problems(own.merged(bank, others))
  if not problems.is_empty() { fail Refusal.bad_form(problems) }
  form.question(id, free_id)
}

// Puts each question last whose place the bank no longer has, and adds that to `left_out`.
pub fn Draft.settle(edit self, bank: Bank) {
  var questions: List<OwnQuestion> = @questions.sorted_by(it => it.rank(bank))
  for edit question in questions {
    if not question.is_adrift(bank) { continue }
    question.after = none
    @left_out.push_unique(:place(question.code()))
  }

  @questions = questions
}
