// Writing, editing and deleting the designer's own questions. `bank` is the bank without them.
part of draft

// `breaks` has the conditions that stand in the way.
pub type Refusal = bad_form(List<Problem>) | too_many | breaks(List<Filter>)

// An id that no question or choice has ever had, so that a form that was left open can't take a new
// one for the one that it was opened on.
fn Draft.free_id(self) -> Size {
  ids = @questions.flat_map(question => [question.id] + question.choices.map(it => it.id))
  max(@last_id, ids.max() else 0) + 1
}

// Saves a new question, and picks it.
pub fn Draft.write(edit self, bank: Bank, form: QuestionForm) {
  if @questions.size >= own.max_questions { fail Refusal.too_many }
  question = read_form(bank, @questions, form, @free_id(), @free_id() + 1)
  @questions = own.placed(bank, @questions, question, form.place()) else panic("it was checked")
  @last_id = @free_id() - 1
  @pick(question.code())
}

// The conditions on other questions that have this one as their lead-in.
pub fn Draft.filters_about(self, id: Size) -> List<Filter> {
  @filters.filter(it => it.lead_in == own.code_of(id) and it.question != it.lead_in)
}

pub fn Draft.delete(edit self, id: Size) {
  spec code = own.code_of(id)
  claim fails == any it in old @filters { it.lead_in == code and it.question != code }
  claim if fails { self == old self }
  claim if succeeds {
    @questions == old @questions.filter(it => it.id != id)
      and @picks == old @picks.filter(it => it != code)
      and @filters == old @filters.filter(it => it.question != code)
  }

  broken = @filters_about(id)
  if not broken.is_empty() { fail Refusal.breaks(broken) }
  @questions = @questions.filter(it => it.id != id)
  @picks.retain(it => it != own.code_of(id))
  @filters.retain(it => it.question != own.code_of(id))
}

fn read_form(
  bank: Bank,
  others: [OwnQuestion],
  form: QuestionForm,
  id: Size,
  free_id: Size,
) -> OwnQuestion {
  problems = form.problems(own.merged(bank, others))
  if not problems.is_empty() { fail Refusal.bad_form(problems) }
  form.question(id, free_id)
}
