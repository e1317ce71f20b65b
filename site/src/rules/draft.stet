// The designer's choices as they're saved, and the changes that can be made to them. They name
// questions by code, so that they still hold after the bank has been edited.
import json { Json }
import ./bank { Bank }
import ./bystanders { differ_only_in }
import ./filter { Filter }
import ./own { OwnQuestion, OwnQuestions, Place }
import ./question_form { Problem, QuestionForm }

part draft_losses, draft_writing

pub type Budget = Int where 1 <= it <= 20

// `left_out` has the losses that the designer hasn't dismissed yet. `last_id` is the highest id
// that a question or a choice of theirs has had. `known` has the codes that are marked as known.
pub data Draft {
  picks: List<Text> = [],
  filters: List<Filter> = [],
  budget_minutes: Budget = 5,
  left_out: List<Loss> = [],
  questions: OwnQuestions = [],
  last_id: Size = 0,
  known: List<Text> = [],
}

pub Draft is Json

pub fn Draft.pick(edit self, code: Str) {
  claim every other: Text {
    @picks.has(other) == (other == code or old @picks.has(other))
  }

  claim self == Draft { ..old self, picks: @picks }

  if not @picks.has(code) { @picks.push(code) }
}

pub fn Draft.unpick(edit self, code: Str) {
  claim every other: Text {
    @picks.has(other) == (other != code and old @picks.has(other))
  }

  claim self == Draft { ..old self, picks: @picks }

  @picks.retain(other => other != code)
}

pub fn Draft.set_known(edit self, code: Str, is_known: Bool) {
  claim every other: Text {
    @known.has(other) == if other == code { is_known } else { old @known.has(other) }
  }

  // Taking off the mark that was just made gives back the very same draft.
  claim every others: List<Text> {
    if not is_known and old @known == others + [code] and not others.has(code) { @known == others }
  }

  claim if is_known and not old @known.has(code) { @known == old @known + [code] }
  claim self == Draft { ..old self, known: @known }

  if is_known { @known.push_unique(code) } else { @known.retain(other => other != code) }
}

// Returns the picked questions that this bank has, each once.
pub fn Draft.picks_in(self, bank: Bank) -> List<Size> {
  claim every code in @picks {
    if bank.find(code) is some(at) { result.has(at) }
  }

  claim every at in result { at < bank.size() and @picks.has(bank.questions[at].code) }
  claim every i in 1..result.size { result[i - 1] < result[i] }

  bank.places().filter(at => @picks.has(bank.questions[at].code))
}

// A question has one filter at most for each lead-in, so this replaces any that was there.
pub fn Draft.narrow(edit self, filter: Filter) {
  claim every it: Filter {
    @filters.has(it)
      == (it == filter
        or (old @filters.has(it)
          and not (it.question == filter.question and it.lead_in == filter.lead_in)))
  }

  claim self == Draft { ..old self, filters: @filters }

  @widen(filter.question, filter.lead_in)
  @filters.push(filter)
}

pub fn Draft.widen(edit self, question: Str, lead_in: Str) {
  claim every it: Filter {
    @filters.has(it)
      == (old @filters.has(it) and not (it.question == question and it.lead_in == lead_in))
  }

  claim self == Draft { ..old self, filters: @filters }

  @filters.retain(it => it.question != question or it.lead_in != lead_in)
}

// The designer's questions stay, and so do the filters on them, but not their marks.
pub fn Draft.start_over(edit self) {
  claim every it: Filter {
    @filters.has(it)
      == (old @filters.has(it) and any question in @questions { question.code() == it.question })
  }

  claim self == Draft { ..old self, picks: [], filters: @filters, known: [] }

  codes = @questions.map(it => it.code())
  @picks.clear()
  @known.clear()
  @filters.retain(it => codes.has(it.question))
}

// Whether starting over would change nothing.
pub fn Draft.is_cleared(self) -> Bool {
  var cleared = copy self
  cleared.start_over()
  cleared == self
}

// The part of a draft that Undo puts back. Its fields lie flat in Draft, since that's how they've
// always been saved.
pub data Tray {
  picks: List<Text>,
  filters: List<Filter>,
  questions: OwnQuestions,
  known: List<Text>,
}

pub fn Draft.tray(self) -> Tray {
  Tray { picks: @picks, filters: @filters, questions: @questions, known: @known }
}

// Puts one tray in place of another, as Undo does. Returns false, and changes nothing, if the tray
// isn't the one that was expected.
pub fn Draft.swap_tray(edit self, expected: Tray, wanted: Tray) -> Bool {
  claim result
    == (old @picks == expected.picks
      and old @filters == expected.filters
      and old @questions == expected.questions
      and old @known == expected.known)
  claim self
    == if result {
      Draft {
        ..old self,
        picks: wanted.picks,
        filters: wanted.filters,
        questions: wanted.questions,
        known: wanted.known,
      }
    } else {
      old self
    }

  // This stops holding if Tray gains a field that isn't put back.
  claim if result { @tray() == wanted }

  if @tray() != expected { return false }
  Tray { picks, filters, questions, known } = wanted
  (@picks, @filters, @questions, @known) = (picks, filters, questions, known)
  true
}
