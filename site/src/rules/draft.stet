// The designer's choices, as they're saved. They name questions by code, so that they still hold
// after questions have been added to the bank or taken out.
import json { Json }
import ./bank { Bank }

pub type Budget = Int where 1 <= it <= 20

pub data Draft { picks: List<Text> = [], budget_minutes: Budget = 5 }
pub Draft is Json

pub fn Draft.pick(edit self, code: Str) {
  if not @picks.has(code) { @picks.push(code) }
}

pub fn Draft.unpick(edit self, code: Str) { @picks.retain(other => other != code) }

// Returns the picked questions that this bank has, each once.
pub fn Draft.picks_in(self, bank: Bank) -> List<Size> {
  bank.places().filter(at => @picks.has(bank.questions[at].code))
}
