// The draft as the views see it: the figures that follow from it, and the changes that they can ask
// for. Here a question is known by its place in the bank, and in the draft by its code.
import widgets/toasts
import ./data/library
import ./data/sample
import ./history
import ./rules/bank { Bank, Condition }
import ./rules/clashes
import ./rules/draft { Budget, Draft, Loss }
import ./rules/filter { Filter }
import ./rules/narrowing { narrowed }
import ./rules/own { OwnQuestion }
import ./rules/question_form { QuestionForm }
import ./rules/routing
import ./rules/survey { Survey }
import ./rules/words
import ./saving

var people = library.people()

// These stand between the draft and the bank, so that a new pick doesn't send everyone through
// again.
live filters = saving.current.filters
live known = saving.current.known
pub live own_questions = saving.current.questions

// The library's questions and the designer's, with none of the designer's conditions or marks.
pub live merged = own.merged(library.file.bank, @own_questions)
live answering = own.answering(library.file.bank, @own_questions, @people)

pub live bank = narrowed(@merged, @filters).knowing(@known)
pub live survey = Survey(@bank, @answering)
pub live verdicts = @bank.places().map(at => clashes.judge(@bank, @merged, at))
pub live picks = saving.current.picks_in(@bank)
pub live questionnaire = routing.pull_in(@bank, @picks)
pub live total_seconds = @survey.total_seconds(@picks)
pub live home_seconds = @survey.seconds_by_home(@picks, sample.household_count)
pub live left_out = saving.current.left_out
pub live can_start_over = not saving.current.is_cleared()
pub live budget_minutes = saving.current.budget_minutes
pub live budget_seconds = @budget_minutes * 60 * sample.household_count

pub fn minutes(sample_seconds: Int) -> Text {
  words.minutes(sample_seconds, sample.household_count)
}

pub fn code_of(at: Size) -> Text { @merged.questions[at].code }

pub fn title(at: Size) -> Text { @bank.questions[at].title }

// Returns the places of a household's members among the survey's respondents.
pub fn members_of(home: Size) -> List<Size> {
  List.filled_by(@people.size, i => Size(i)).filter(i => @people[i].home == home)
}

pub fn age_of(person: Size) -> Size { @people[person].answers[library.age] }

// Returns the other picks that this question is a lead-in to.
pub fn served_by(at: Size) -> List<Size> {
  @picks.filter(pick => pick != at and routing.pull_in(@bank, [pick]).has(at))
}

// The designer's conditions come after those that the question has in the library.
pub fn designers_conditions(at: Size) -> List<Condition> {
  @bank.questions[at].conditions[@merged.questions[at].conditions.size..]
}

pub fn own_question(at: Size) -> OwnQuestion? {
  @own_questions.first_where(it => it.code() == code_of(at))
}

// The questions that one that's being written or edited has to fit in among.
pub fn others(id: Size?) -> Bank {
  own.merged(library.file.bank, @own_questions.filter(it => it.id != id))
}

pub fn filters_about(id: Size) -> List<Filter> { saving.current.filters_about(id) }

// Each change to the tray goes through here, and is one step for Undo.
fn change<E>(make_change: pure fn(edit Draft) fails E) fails E {
  match saving.save_unless_stale(make_change) {
    :made(before, after) => history.record(before, after)
    :stale(found) => {
      toasts.show("Another tab has changed that question, so nothing was saved.")
      history.catch_up(found)
    }
  }
}

// The pick and its condition are one step for Undo.
pub fn pick(at: Size, only_if: Condition? = none) {
  filter = only_if.map(condition => Filter(@merged, at, condition))
  code = code_of(at)
  change(it => {
    it.pick(code)
    if filter is some(added) { it.narrow(added) }
  })
}

pub fn pick_example() {
  change(it => for code in library.example_picks { it.pick(code) })
}

pub fn unpick(at: Size) {
  served = served_by(at).map(title)
  if not served.is_empty() {
    toasts.show("{title(at)} stays as a lead-in to {words.list(served, "and")}.")
  }

  code = code_of(at)
  change(it => it.unpick(code))
}

pub fn narrow(at: Size, condition: Condition) {
  filter = Filter(@merged, at, condition)
  change(it => it.narrow(filter))
}

pub fn widen(at: Size, lead_in: Size) {
  (code, lead_in_code) = (code_of(at), code_of(lead_in))
  change(it => it.widen(code, lead_in_code))
}

pub fn set_known(at: Size, is_known: Bool) {
  code = code_of(at)
  change(it => it.set_known(code, is_known))
}

pub fn write(form: QuestionForm) { change(it => it.write(library.file.bank, form)) }

pub fn rewrite(id: Size, as_opened: QuestionForm, typed: QuestionForm) {
  change(it => it.rewrite(library.file.bank, id, as_opened, typed))
}

pub fn delete(id: Size) { change(it => it.delete(id)) }

pub fn start_over() { change(it => it.start_over()) }

// The budget is a yardstick and not a part of the questionnaire, so Undo leaves it alone.
pub fn set_budget(budget: Budget) { saving.save(it => it.budget_minutes = budget) }

pub fn dismiss(seen: [Loss]) { saving.save(it => it.dismiss(seen)) }
