// Writing, editing and deleting the designer's own questions. `bank` is the bank without them.
part of draft

pub type Refusal = bad_form(List<Problem>) | too_many

// An id that no question or choice has ever had, so that a form that was left open can't take a new
// one for the one that it was opened on.
fn Draft.free_id(self) -> Size {
  ids = @questions.flat_map(question => [question.id] + question.choices.map(it => it.id))
  max(@last_id, ids.max() else 0) + 1
}

// Saves a new question, and picks it.
pub fn Draft.write(edit self, bank: Bank, form: QuestionForm) {
  if @questions.size >= own.max_questions { fail Refusal.too_many }
  question = read_form(bank, @questions, form, @free_id(), @free_id() + 1)
  @questions = own.placed(bank, @questions, question, form.place()) else panic("it was checked")
  @last_id = @free_id() - 1
  @pick(question.code())
}

fn read_form(
  bank: Bank,
  others: [OwnQuestion],
  form: QuestionForm,
  id: Size,
  free_id: Size,
) -> OwnQuestion {
  problems = form.problems(own.merged(bank, others))
  if not problems.is_empty() { fail Refusal.bad_form(problems) }
  form.question(id, free_id)
}
