// The designer's choices, as they're saved. They name questions by code, so that they still hold
// after questions have been added to the bank or taken out.
import json { Json }
import ./bank { Bank, Condition }

pub type Budget = Int where 1 <= it <= 20

// A condition of the designer's own, on top of those that a question has in the bank.
pub data Filter { question: Text, lead_in: Text, answers: List<Size> }

pub data Draft { picks: List<Text> = [], filters: List<Filter> = [], budget_minutes: Budget = 5 }
pub Draft is Json

pub fn Draft.pick(edit self, code: Str) {
  if not @picks.has(code) { @picks.push(code) }
}

pub fn Draft.unpick(edit self, code: Str) { @picks.retain(other => other != code) }

// Returns the picked questions that this bank has, each once.
pub fn Draft.picks_in(self, bank: Bank) -> List<Size> {
  bank.places().filter(at => @picks.has(bank.questions[at].code))
}

// A question has one filter at most for each lead-in, so this replaces any that was there.
pub fn Draft.narrow(edit self, filter: Filter) {
  @widen(filter.question, filter.lead_in)
  @filters.push(filter)
}

pub fn Draft.widen(edit self, question: Str, lead_in: Str) {
  @filters.retain(it => it.question != question or it.lead_in != lead_in)
}

// Returns the bank with these filters as further conditions. One that doesn't fit it is left out.
pub fn narrowed(bank: Bank, filters: [Filter]) -> Bank {
  var narrower = copy bank
  for filter in filters {
    at = bank.find(filter.question) else continue
    lead_in = bank.find(filter.lead_in) else continue
    narrower.narrow(at, Condition { lead_in, answers: filter.answers })
  }

  narrower
}
