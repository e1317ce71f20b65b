// The designer's choices, as they're saved. They name questions by code and choices by label, so
// that they still hold after the bank has been edited.
import json { Json }
import ./bank { Bank, Condition, Question, fits }
import ./bystanders { differ_only_in }
import ./own { OwnQuestion, OwnQuestions, Place }
import ./question_form { Problem, QuestionForm }
import ./routing { reaches }

part draft_writing

pub type Budget = Int where 1 <= it <= 20

// What a filter's answers stand for. An older page saved only their places. Any that old_trays
// can't put a name to are taken to be places in the bank as it is now.
pub type Meaning = labels(List<Text>) | numbers | places

// A condition of the designer's, on top of those that a question has in the bank. It keeps
// `answers` beside any labels, so that an older page can still read it.
pub data Filter { question: Text, lead_in: Text, answers: List<Size>, meaning: Meaning = :places }

// Returns none if the lead-in no longer offers one of the answers.
fn Filter.answers_to(self, lead_in: Question) -> List<Size>? {
  if lead_in.scale is :written { return none }
  match @meaning {
    :labels(chosen) => {
      if not chosen.all(label => lead_in.labels().has(label)) { return none }
      chosen.map(label => lead_in.labels().find(label) else panic("it's offered"))
    }
    :numbers if lead_in.scale is :choices(_) => none
    :numbers | :places => if @answers.all(answer => answer < lead_in.answer_count()) {
      @answers
    } else {
      none
    }
  }
}

// Whether a filter is the saved form of this condition on this question, and the bank has room for
// it.
pub spec fn Filter.means(self, bank: Bank, at: Size, condition: Condition) -> Bool {
  condition.lead_in < at < bank.size()
    and @question == bank.questions[at].code
    and @lead_in == bank.questions[condition.lead_in].code
    and @answers_to(bank.questions[condition.lead_in]) == condition.answers
}

pub fn Filter.new(bank: Bank, at: Size, condition: Condition) -> Filter {
  require at < bank.size() and fits(condition, bank.questions, at)
  claim result.means(bank, at, condition)

  lead_in = bank.questions[condition.lead_in]
  Filter {
    question: bank.questions[at].code,
    lead_in: lead_in.code,
    answers: condition.answers,
    meaning: match lead_in.scale {
      :choices(labels) => :labels(condition.answers.map(answer => labels[answer]))
      :number(..) => :numbers
      :written => panic("no condition fits a written answer")
    },
  }
}

// Returns the question that it's on and the condition that it means, if it fits this bank.
pub fn Filter.place_in(self, bank: Bank) -> (Size, Condition)? {
  claim if result is some((at, condition)) { fits(condition, bank.questions, at) }
  claim every at: Size {
    every condition: Condition { (result == (at, condition)) == @means(bank, at, condition) }
  }

  (at, lead_in) = (try bank.find(@question), try bank.find(@lead_in))
  if lead_in >= at { return none }
  (at, Condition { lead_in, answers: try @answers_to(bank.questions[lead_in]) })
}

// Something that was saved and has been left out: a pick by its code, a filter, a whole tray that
// couldn't be read, or by its code, the place of one of the designer's questions or a mark.
pub type Loss = pick(Text) | filter(Filter) | tray | place(Text) | mark(Text)

// `left_out` has the losses that the designer hasn't dismissed yet. `last_id` is the highest id
// that a question or a choice of theirs has had. `known` has the codes that are marked as known.
pub data Draft {
  picks: List<Text> = [],
  filters: List<Filter> = [],
  budget_minutes: Budget = 5,
  left_out: List<Loss> = [],
  questions: OwnQuestions = [],
  last_id: Size = 0,
  known: List<Text> = [],
}

pub Draft is Json

spec fn Draft.has_misfit(self, bank: Bank, loss: Loss) -> Bool {
  match loss {
    :pick(code) => @picks.has(code) and bank.find(code) is none
    :filter(filter) => @filters.has(filter) and filter.place_in(bank) is none
    :mark(code) => @known.has(code) and bank.find(code) is none
    :tray | :place(_) => false
  }
}

// Moves whatever doesn't fit this bank from the tray to `left_out`.
pub fn Draft.fit(edit self, bank: Bank) {
  claim @picks == old @picks.filter(code => bank.find(code) is not none)
  claim @filters == old @filters.filter(it => it.place_in(bank) is not none)
  claim @known == old @known.filter(code => bank.find(code) is not none)
  claim every loss: Loss {
    @left_out.has(loss) == (old @left_out.has(loss) or (old self).has_misfit(bank, loss))
  }

  claim @budget_minutes == old @budget_minutes and @questions == old @questions

  losses = @picks.filter(code => bank.find(code) is none).map(code => Loss.pick(code))
    + @filters.filter(it => it.place_in(bank) is none).map(it => Loss.filter(it))
    + @known.filter(code => bank.find(code) is none).map(code => Loss.mark(code))
  for done, loss in losses {
    invariant every it: Loss {
      @left_out.has(it) == (old @left_out.has(it) or losses[..done].has(it))
    }

    if not @left_out.has(loss) { @left_out.push(loss) }
  }

  @picks.retain(code => bank.find(code) is not none)
  @filters.retain(it => it.place_in(bank) is not none)
  @known.retain(code => bank.find(code) is not none)
}

// Another tab may have added a loss that this one hasn't shown, so only those that were seen go.
pub fn Draft.dismiss(edit self, seen: [Loss]) {
  claim every loss: Loss {
    @left_out.has(loss) == (old @left_out.has(loss) and not seen.has(loss))
  }

  claim self == Draft { ..old self, left_out: @left_out }

  @left_out.retain(loss => not seen.has(loss))
}

pub fn Draft.pick(edit self, code: Str) {
  claim every other: Text {
    @picks.has(other) == (other == code or old @picks.has(other))
  }

  claim self == Draft { ..old self, picks: @picks }

  if not @picks.has(code) { @picks.push(code) }
}

pub fn Draft.unpick(edit self, code: Str) {
  claim every other: Text {
    @picks.has(other) == (other != code and old @picks.has(other))
  }

  claim self == Draft { ..old self, picks: @picks }

  @picks.retain(other => other != code)
}

pub fn Draft.set_known(edit self, code: Str, is_known: Bool) {
  claim every other: Text {
    @known.has(other) == if other == code { is_known } else { old @known.has(other) }
  }

  // Taking off the mark that was just made gives back the very same draft.
  claim every others: List<Text> {
    if not is_known and old @known == others + [code] and not others.has(code) { @known == others }
  }

  claim if is_known and not old @known.has(code) { @known == old @known + [code] }
  claim self == Draft { ..old self, known: @known }

  if is_known { @known.push_unique(code) } else { @known.retain(other => other != code) }
}

// Returns the picked questions that this bank has, each once.
pub fn Draft.picks_in(self, bank: Bank) -> List<Size> {
  claim every code in @picks {
    if bank.find(code) is some(at) { result.has(at) }
  }

  claim every at in result { at < bank.size() and @picks.has(bank.questions[at].code) }
  claim every i in 1..result.size { result[i - 1] < result[i] }

  bank.places().filter(at => @picks.has(bank.questions[at].code))
}

// A question has one filter at most for each lead-in, so this replaces any that was there.
pub fn Draft.narrow(edit self, filter: Filter) {
  claim every it: Filter {
    @filters.has(it)
      == (it == filter
        or (old @filters.has(it)
          and not (it.question == filter.question and it.lead_in == filter.lead_in)))
  }

  claim self == Draft { ..old self, filters: @filters }

  @widen(filter.question, filter.lead_in)
  @filters.push(filter)
}

pub fn Draft.widen(edit self, question: Str, lead_in: Str) {
  claim every it: Filter {
    @filters.has(it)
      == (old @filters.has(it) and not (it.question == question and it.lead_in == lead_in))
  }

  claim self == Draft { ..old self, filters: @filters }

  @filters.retain(it => it.question != question or it.lead_in != lead_in)
}

// The designer's questions stay, and so do the filters on them, but not their marks.
pub fn Draft.start_over(edit self) {
  claim every it: Filter {
    @filters.has(it)
      == (old @filters.has(it) and any question in @questions { question.code() == it.question })
  }

  claim self == Draft { ..old self, picks: [], filters: @filters, known: [] }

  codes = @questions.map(it => it.code())
  @picks.clear()
  @known.clear()
  @filters.retain(it => codes.has(it.question))
}

// Whether starting over would change nothing.
pub fn Draft.is_cleared(self) -> Bool {
  var cleared = copy self
  cleared.start_over()
  cleared == self
}

// The tray is the picks, the filters, the designer's questions and the marks, and not the budget or
// the losses.
pub fn Draft.has_tray_of(self, other: Draft) -> Bool {
  @picks == other.picks
    and @filters == other.filters
    and @questions == other.questions
    and @known == other.known
}

// Puts one tray in place of another, as Undo does. Returns false, and changes nothing, if the tray
// isn't the one that was expected.
pub fn Draft.swap_tray(edit self, expected: Draft, wanted: Draft) -> Bool {
  claim result
    == (old @picks == expected.picks
      and old @filters == expected.filters
      and old @questions == expected.questions
      and old @known == expected.known)
  claim self
    == if result {
      Draft {
        ..old self,
        picks: wanted.picks,
        filters: wanted.filters,
        questions: wanted.questions,
        known: wanted.known,
      }
    } else {
      old self
    }

  if not @has_tray_of(expected) { return false }
  (@picks, @filters, @questions) = (wanted.picks, wanted.filters, wanted.questions)
  @known = wanted.known
  true
}

// It has the same questions, each with all its conditions and perhaps more after them.
spec fn keeps_all_of(bank: Bank, narrower: Bank) -> Bool {
  narrower.size() == bank.size() and every at, question in bank.questions {
    narrower.questions[at] == Question { ..question, conditions: narrower.questions[at].conditions }
      and question.conditions.is_prefix_of(narrower.questions[at].conditions)
  }
}

// The conditions that it has beyond the bank's are just those that the filters mean.
spec fn adds_just(filters: [Filter], bank: Bank, narrower: Bank) -> Bool {
  every at, question in bank.questions {
    every condition: Condition {
      narrower.questions[at].conditions[question.conditions.size..].has(condition)
        == any filter in filters { filter.means(bank, at, condition) }
    }
  }
}

// Returns the bank with these filters as further conditions. One that doesn't fit it is left out.
pub fn narrowed(bank: Bank, filters: [Filter]) -> Bank {
  claim keeps_all_of(bank, result) and adds_just(filters, bank, result)

  // Nobody reaches a question that the bank would have spared them.
  claim every answers: List<Size> {
    every at: Size {
      if reaches(result, answers, at) { reaches(bank, answers, at) }
    }
  }

  var narrower = copy bank
  for done, filter in filters {
    invariant keeps_all_of(bank, narrower) and adds_just(filters[..done], bank, narrower)

    (at, condition) = filter.place_in(bank) else continue
    narrower.narrow(at, condition)
  }

  prove every answers: List<Size> {
    every at: Size {
      if reaches(narrower, answers, at) { reaches(bank, answers, at) }
    }
  } by {
    routing.no_stricter_stops_nobody_new(bank, narrower, answers, at)
  }

  narrower
}

// Choices are the same if their labels are, and numbers if their values are.
spec fn is_same_answer(one: Question, answer: Size, other: Question, other_answer: Size) -> Bool {
  answer < one.answer_count()
    and other_answer < other.answer_count()
    and match (one.scale, other.scale) {
      (:choices(labels), :choices(others)) => labels[answer] == others[other_answer]
      (:number(..), :number(..)) => answer == other_answer
      else => false
    }
}

// However the bank is edited, a saved condition that's still applied passes just the answers that
// were chosen, and all of them.
pub proof fn keeps_its_answers(
  bank: Bank,
  at: Size,
  chosen: Condition,
  edited: Bank,
  moved_to: Size,
  applied: Condition,
) {
  require at < bank.size() and fits(chosen, bank.questions, at)
  require Filter(bank, at, chosen).means(edited, moved_to, applied)

  spec was = bank.questions[chosen.lead_in]
  spec now = edited.questions[applied.lead_in]
  claim every answer in chosen.answers {
    any it in applied.answers { is_same_answer(was, answer, now, it) }
  }

  claim every answer in applied.answers {
    any it in chosen.answers { is_same_answer(was, it, now, answer) }
  }
}

// A saved condition is still applied if its lead-in still comes first and offers all its answers.
pub proof fn outlasts_other_edits(
  bank: Bank,
  at: Size,
  chosen: Condition,
  edited: Bank,
  moved_to: Size,
  lead_in: Size,
) {
  require at < bank.size() and fits(chosen, bank.questions, at)
  require lead_in < moved_to < edited.size()
  require edited.questions[moved_to].code == bank.questions[at].code
  require edited.questions[lead_in].code == bank.questions[chosen.lead_in].code
  require every answer in chosen.answers {
    any it: Size {
      is_same_answer(bank.questions[chosen.lead_in], answer, edited.questions[lead_in], it)
    }
  }

  claim chosen.answers.is_empty() or Filter(bank, at, chosen).place_in(edited) is not none
}
