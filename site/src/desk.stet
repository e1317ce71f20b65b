// What the designer is working on, and all that follows from it.
import storage
import extra/undo
import widgets/toasts
import ./data/library
import ./data/old_trays
import ./data/sample
import ./rules/bank { Bank, Condition }
import ./rules/clashes
import ./rules/draft { Budget, Draft, Loss, Tray }
import ./rules/filter { Filter }
import ./rules/narrowing { narrowed }
import ./rules/own { OwnQuestion }
import ./rules/question_form { QuestionForm }
import ./rules/routing
import ./rules/survey { Survey }
import ./rules/words

var people = library.people()

// What's saved may not fit the bank, so it's read through `current` and written through `save`.
live saved = storage.slot("draft", Draft {}, shows_notice: false)

// Each save includes the changes of any that failed before it.
pub live is_unsaved = @saved.has_failed

// After a save that failed, the unreadable text is still there, but the draft has its notice.
live is_lost = @saved.is_unreadable and not @saved.has_failed
live current = opened(@saved.value, is_unreadable: @is_lost)
pub live left_out = @current.left_out

// The history leads back from the draft as this tab last left it. Once another tab has changed that
// tray, Undo would erase its work.
var history = undo.History<Tray>.new()
var as_left = Draft {}.tray()
live is_as_left = @current.tray() == @as_left
pub live can_undo = @is_as_left and @history.can_undo()
pub live can_redo = @is_as_left and @history.can_redo()

// These stand between the draft and the bank, so that a new pick doesn't send everyone through
// again.
live filters = @current.filters
live known = @current.known
pub live own_questions = @current.questions

// The library's questions and the designer's, with none of the designer's conditions or marks.
pub live merged = own.merged(library.file.bank, @own_questions)
live answering = own.answering(library.file.bank, @own_questions, @people)

pub live bank = narrowed(@merged, @filters).knowing(@known)
pub live survey = Survey(@bank, @answering)
pub live verdicts = @bank.places().map(at => clashes.judge(@bank, @merged, at))
pub live picks = @current.picks_in(@bank)
pub live questionnaire = routing.pull_in(@bank, @picks)
pub live total_seconds = @survey.total_seconds(@picks)
pub live home_seconds = @survey.seconds_by_home(@picks, sample.household_count)
pub live can_start_over = not @current.is_cleared()
pub live budget_minutes = @current.budget_minutes
pub live budget_seconds = @budget_minutes * 60 * sample.household_count

pub fn minutes(sample_seconds: Int) -> Text {
  words.minutes(sample_seconds, sample.household_count)
}

pub fn code_of(at: Size) -> Text { @merged.questions[at].code }

pub fn title(at: Size) -> Text { @bank.questions[at].title }

// Returns the places of a household's members among the survey's respondents.
pub fn members_of(home: Size) -> List<Size> {
  List.filled_by(@people.size, i => Size(i)).filter(i => @people[i].home == home)
}

pub fn age_of(person: Size) -> Size { @people[person].answers[library.age] }

// Returns the other picks that this question is a lead-in to.
pub fn served_by(at: Size) -> List<Size> {
  @picks.filter(pick => pick != at and routing.pull_in(@bank, [pick]).has(at))
}

// The designer's conditions come after those that the question has in the library.
pub fn designers_conditions(at: Size) -> List<Condition> {
  @bank.questions[at].conditions[@merged.questions[at].conditions.size..]
}

pub fn own_question(at: Size) -> OwnQuestion? {
  @own_questions.first_where(it => it.code() == code_of(at))
}

// The questions that one that's being written or edited has to fit in among.
pub fn others(id: Size?) -> Bank {
  own.merged(library.file.bank, @own_questions.filter(it => it.id != id))
}

pub fn filters_about(id: Size) -> List<Filter> { @current.filters_about(id) }

// The pick and its condition are one step for Undo.
pub fn pick(at: Size, only_if: Condition? = none) {
  filter = only_if.map(condition => Filter(@merged, at, condition))
  code = code_of(at)
  change(it => {
    it.pick(code)
    if filter is some(added) { it.narrow(added) }
  })
}

pub fn pick_example() {
  change(it => for code in library.example_picks { it.pick(code) })
}

pub fn unpick(at: Size) {
  served = served_by(at).map(title)
  if not served.is_empty() {
    toasts.show("{title(at)} stays as a lead-in to {words.list(served, "and")}.")
  }

  code = code_of(at)
  change(it => it.unpick(code))
}

pub fn narrow(at: Size, condition: Condition) {
  filter = Filter(@merged, at, condition)
  change(it => it.narrow(filter))
}

pub fn widen(at: Size, lead_in: Size) {
  (code, lead_in_code) = (code_of(at), code_of(lead_in))
  change(it => it.widen(code, lead_in_code))
}

pub fn set_known(at: Size, is_known: Bool) {
  code = code_of(at)
  change(it => it.set_known(code, is_known))
}

pub fn write(form: QuestionForm) { change(it => it.write(library.file.bank, form)) }

pub fn rewrite(id: Size, as_opened: QuestionForm, typed: QuestionForm) {
  change(it => it.rewrite(library.file.bank, id, as_opened, typed))
}

pub fn delete(id: Size) { change(it => it.delete(id)) }

pub fn start_over() { change(it => it.start_over()) }

// The budget is a yardstick and not a part of the questionnaire, so Undo leaves it alone.
pub fn set_budget(budget: Budget) { save(it => it.budget_minutes = budget) }

pub fn dismiss(seen: [Loss]) { save(it => it.dismiss(seen)) }

pub fn undo_step() {
  var tray = copy @as_left
  if @history.undo(edit tray) { restore(tray) }
}

pub fn redo_step() {
  var tray = copy @as_left
  if @history.redo(edit tray) { restore(tray) }
}

fn opened(take draft: Draft, is_unreadable: Bool = false) -> Draft {
  old_trays.upgrade(edit draft)
  draft.settle(library.file.bank)
  draft.fit(own.merged(library.file.bank, draft.questions))
  if is_unreadable { draft.left_out.push(:tray) }
  draft
}

// Another tab may have saved without this one hearing, so this starts from the newest draft.
fn save<R: Owned, E>(make_change: pure fn(edit Draft) -> R fails E) -> R fails E {
  // Text that can't be read is about to be replaced, and its notice has to outlast that.
  @saved.read_again()
  if @is_lost { @saved.set(@current) }

  @saved.change(it => {
    it = opened(it)
    make_change(edit it)
  })
}

fn change<E>(make_change: pure fn(edit Draft) fails E) fails E {
  shown = copy @own_questions
  (before, after, fits) = save(it => {
    found = copy it
    make_change(edit it)

    // This tab may not have heard that a question or a choice has gone.
    fits = found.questions == shown or opened(it).tray() == it.tray()
    if not fits { it = found }
    (found, copy it, fits)
  })

  if not fits {
    toasts.show("Another tab has changed that question, so nothing was saved.")
  }

  if before.tray() != @as_left { @history.clear() }
  if before != after { @history.record(before.tray()) }
  @as_left = after.tray()
}

fn restore(tray: Tray) {
  expected = copy @as_left
  if save(it => it.swap_tray(expected, tray)) { @as_left = tray } else { @history.clear() }
}
