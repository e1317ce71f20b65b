// The saved form of a condition of the designer's. It names questions by code and choices by label,
// so that it still holds after the bank has been edited.
import ./bank { Bank, Condition, Question, fits }
import ./own { OwnQuestion }

part filter_lemmas

// What a filter's answers stand for. An older page saved only their places. Any that old_trays
// can't put a name to are taken to be places in the bank as it is now.
pub type Meaning = labels(List<Text>) | numbers | places

// A condition of the designer's, on top of those that a question has in the bank. It keeps
// `answers` beside any labels, so that an older page can still read it.
pub data Filter { question: Text, lead_in: Text, answers: List<Size>, meaning: Meaning = :places }

// Returns none if the lead-in no longer offers one of the answers.
fn Filter.answers_to(self, lead_in: Question) -> List<Size>? {
  if lead_in.scale is :written { return none }
  match @meaning {
    :labels(chosen) => {
      if not chosen.all(label => lead_in.labels().has(label)) { return none }
      chosen.map(label => lead_in.labels().find(label) else panic("it's offered"))
    }
    :numbers if lead_in.scale is :choices(_) => none
    :numbers | :places => if @answers.all(answer => answer < lead_in.answer_count()) {
      @answers
    } else {
      none
    }
  }
}

// Whether a filter is the saved form of this condition on this question, and the bank has room for
// it.
pub spec fn Filter.means(self, bank: Bank, at: Size, condition: Condition) -> Bool {
  condition.lead_in < at < bank.size()
    and @question == bank.questions[at].code
    and @lead_in == bank.questions[condition.lead_in].code
    and @answers_to(bank.questions[condition.lead_in]) == condition.answers
}

pub fn Filter.new(bank: Bank, at: Size, condition: Condition) -> Filter {
  require at < bank.size() and fits(condition, bank.questions, at)
  claim result.means(bank, at, condition)

  lead_in = bank.questions[condition.lead_in]
  Filter {
    question: bank.questions[at].code,
    lead_in: lead_in.code,
    answers: condition.answers,
    meaning: match lead_in.scale {
      :choices(labels) => :labels(condition.answers.map(answer => labels[answer]))
      :number(..) => :numbers
      :written => panic("no condition fits a written answer")
    },
  }
}

// Returns the question that it's on and the condition that it means, if it fits this bank.
pub fn Filter.place_in(self, bank: Bank) -> (Size, Condition)? {
  claim if result is some((at, condition)) { fits(condition, bank.questions, at) }
  claim every at: Size {
    every condition: Condition { (result == (at, condition)) == @means(bank, at, condition) }
  }

  (at, lead_in) = (try bank.find(@question), try bank.find(@lead_in))
  if lead_in >= at { return none }
  (at, Condition { lead_in, answers: try @answers_to(bank.questions[lead_in]) })
}

// Whether a filter passes the choice that has this id.
spec fn Filter.ticks(self, lead_in: OwnQuestion, choice: Size) -> Bool {
  @answers_to(lead_in.question()) is some(answers)
    and any answer in answers { lead_in.choices.get(answer)?.id == choice }
}

// An edit to a question leaves a filter as it was, or else passing the same choices of it.
pub spec fn Filter.is_kept_as(self, kept: Filter, was: OwnQuestion, now: OwnQuestion) -> Bool {
  if @lead_in != was.code() { return kept == self }
  kept.question == @question
    and kept.lead_in == @lead_in
    and every choice: Size { kept.ticks(now, choice) == @ticks(was, choice) }
}

// Returns it as it reads once a question of the designer's has been edited, or none if a choice
// that it ticks has been removed.
pub fn Filter.relabeled(self, was: OwnQuestion, now: OwnQuestion) -> Filter? {
  claim if result is some(kept) { @is_kept_as(kept, was, now) }

  if @lead_in != was.code() { return self }
  ids = (try @answers_to(was.question())).map(answer => was.choices[answer].id)
  if not ids.all(id => now.choices.any(it => it.id == id)) { return none }
  answers: List<Size> =
    ids.map(id => now.choices.find_where(it => it.id == id) else panic("it's there"))
  Filter { ..self, answers, meaning: :labels(answers.map(answer => now.choices[answer].label)) }
}
