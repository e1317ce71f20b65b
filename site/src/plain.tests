// A slow and plain way to work out the page's figures, for the page tests to compare with. It
// interviews each person in turn, and shares no code with the rules.
import ./data/library
import ./rules/examples
import ./rules/survey { Person }

pub fn place_of(code: Str) -> Size {
  library.file.bank.find(code) else panic("{code} is in the bank")
}

fn is_needed(picks: [Size], at: Size) -> Bool {
  picks.any(
    pick => pick == at
      or is_needed(library.file.bank.questions[pick].conditions.map(it => it.lead_in), at)
  )
}

// The seconds that each of these people spends on these picks and their lead-ins.
pub fn seconds(people: [Person], picks: [Size]) -> List<Int> {
  bank = library.file.bank
  needed = bank.places().filter(at => is_needed(picks, at))
  people.map(
    person => needed
      .filter(at => examples.is_asked(bank, person.answers, at))
      .sum(at => Int(bank.questions[at].seconds))
  )
}

pub fn reach(people: [Person], at: Size) -> Int {
  people.count(person => examples.is_asked(library.file.bank, person.answers, at))
}
