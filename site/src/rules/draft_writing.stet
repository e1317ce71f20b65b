// Writing, editing and deleting the designer's own questions. `bank` is the bank without them.
part of draft

// `breaks` has the conditions that stand in the way.
pub type Refusal = bad_form(List<Problem>) | too_many | deleted | breaks(List<Filter>)

// An id that no question or choice has ever had, so that a form that was left open can't take a new
// one for the one that it was opened on.
fn Draft.free_id(self) -> Size { max(@last_id, highest_id(@questions)) + 1 }

fn highest_id(questions: [OwnQuestion]) -> Size {
  claim every question in questions { question.id <= result }

  questions.flat_map(question => [question.id] + question.choices.map(it => it.id)).max() else 0
}

fn Draft.set_questions(edit self, take questions: OwnQuestions) {
  @last_id = max(@free_id() - 1, highest_id(questions))
  @questions = questions
}

// Saves a new question, and picks it.
pub fn Draft.write(edit self, bank: Bank, form: QuestionForm) {
  claim if fails { self == old self }
  claim @known == old @known
  claim if succeeds {
    @filters == old @filters and any new in @questions {
      @questions.filter(it => it.id != new.id) == old @questions
        and differ_only_in(old self, self, new.code())
        and every code: Text {
          @picks.has(code) == (code == new.code() or old @picks.has(code))
        }
    }
  }

  if @questions.size >= own.max_questions { fail Refusal.too_many }
  question = read_form(bank, @questions, form, @free_id(), @free_id() + 1)
  @set_questions(own.placed(bank, @questions, question, form.place()) else panic("it was checked"))
  prove @questions.filter(it => it.id != question.id) == old @questions
  @pick(question.code())
}

// Saves what was changed in a question's form since that was opened.
pub fn Draft.rewrite(edit self, bank: Bank, id: Size, opened: QuestionForm, typed: QuestionForm) {
  claim if fails { self == old self }
  claim @picks == old @picks and @known == old @known
  claim @questions.filter(it => it.id != id) == old @questions.filter(it => it.id != id)

  // No condition is dropped, or passes other choices than it did.
  claim if succeeds {
    @filters.size == old @filters.size
      and every it in @filters { it.place_in(own.merged(bank, @questions)) is not none }
  }

  claim if succeeds {
    any was in old @questions {
      any now in @questions {
        was.id == id
          and now.id == id
          and every i, it in old @filters { it.is_kept_as(@filters[i], was, now) }
      }
    }
  }

  at = @questions.find_where(it => it.id == id) else fail Refusal.deleted
  was = copy @questions[at]
  newest = QuestionForm.showing(own.merged(bank, @questions), was)
  form = typed.over(opened, newest)
  edited = read_form(bank, @questions[..at] + @questions[at + 1..], form, id, @free_id())
  moved_to = if form.after == newest.after { none } else { form.place() }
  questions = replaced(bank, @questions, at, edited, moved_to)
  now = questions.first_where(it => it.id == id) else panic("it has been put back")
  @filters = carried_over(@filters, was, now, own.merged(bank, questions))
  @set_questions(questions)
}

// Puts an edited question in place of the one at `at`, or else moves it to another place.
fn replaced(
  bank: Bank,
  questions: [OwnQuestion],
  at: Size,
  now: OwnQuestion,
  moved_to: Place?,
) -> List<OwnQuestion> {
  require at < questions.size and questions[at].id == now.id
  claim result.filter(it => it.id != now.id) == questions.filter(it => it.id != now.id)
  claim any it in result { it == OwnQuestion { ..now, after: it.after } }

  (earlier, later) = (questions[..at], questions[at + 1..])
  place = moved_to else return earlier + [OwnQuestion { ..now, after: questions[at].after }] + later
  own.placed(bank, earlier + later, now, place) else panic("it was checked")
}

// Returns the filters as they read once a question has been edited, if they all fit the edited
// bank.
fn carried_over(
  filters: [Filter],
  was: OwnQuestion,
  now: OwnQuestion,
  edited: Bank,
) -> List<Filter> {
  claim if succeeds {
    result.size == filters.size and every i, it in result {
      filters[i].is_kept_as(it, was, now) and it.place_in(edited) is not none
    }
  }

  broken = filters.filter(it => it.relabeled(was, now)?.place_in(edited) is none)
  if not broken.is_empty() { fail Refusal.breaks(broken) }
  filters.map(it => it.relabeled(was, now) else panic("it isn't broken"))
}

// The conditions on other questions that have this one as their lead-in.
pub fn Draft.filters_about(self, id: Size) -> List<Filter> {
  @filters.filter(it => it.lead_in == own.code_of(id) and it.question != it.lead_in)
}

pub fn Draft.delete(edit self, id: Size) {
  spec code = own.code_of(id)
  claim fails == any it in old @filters { it.lead_in == code and it.question != code }
  claim if fails { self == old self }
  claim if succeeds {
    @questions == old @questions.filter(it => it.id != id)
      and @picks == old @picks.filter(it => it != code)
      and @known == old @known.filter(it => it != code)
      and @filters == old @filters.filter(it => it.question != code)
  }

  broken = @filters_about(id)
  if not broken.is_empty() { fail Refusal.breaks(broken) }
  @set_questions(@questions.filter(it => it.id != id))
  @picks.retain(it => it != own.code_of(id))
  @known.retain(it => it != own.code_of(id))
  @filters.retain(it => it.question != own.code_of(id))
}

fn read_form(
  bank: Bank,
  others: [OwnQuestion],
  form: QuestionForm,
  id: Size,
  free_id: Size,
) -> OwnQuestion {
  claim if succeeds { result.id == id }

  problems = form.problems(own.merged(bank, others))
  if not problems.is_empty() { fail Refusal.bad_form(problems) }
  form.question(id, free_id)
}
