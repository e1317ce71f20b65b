// Puts the designer's conditions on a bank.
import ./bank { Bank, Condition, Question }
import ./filter { Filter }
import ./routing { reaches }

// It has the same questions, each with all its conditions and perhaps more after them.
spec fn keeps_all_of(bank: Bank, narrower: Bank) -> Bool {
  narrower.size() == bank.size() and every at, question in bank.questions {
    narrower.questions[at] == Question { ..question, conditions: narrower.questions[at].conditions }
      and question.conditions.is_prefix_of(narrower.questions[at].conditions)
  }
}

// The conditions that it has beyond the bank's are just those that the filters mean.
spec fn adds_just(filters: [Filter], bank: Bank, narrower: Bank) -> Bool {
  every at, question in bank.questions {
    every condition: Condition {
      narrower.questions[at].conditions[question.conditions.size..].has(condition)
        == any filter in filters { filter.means(bank, at, condition) }
    }
  }
}

// Returns the bank with these filters as further conditions. One that doesn't fit it is left out.
pub fn narrowed(bank: Bank, filters: [Filter]) -> Bank {
  claim keeps_all_of(bank, result) and adds_just(filters, bank, result)

  // Nobody reaches a question that the bank would have spared them.
  claim every answers: List<Size> {
    every at: Size {
      if reaches(result, answers, at) { reaches(bank, answers, at) }
    }
  }

  var narrower = copy bank
  for done, filter in filters {
    invariant keeps_all_of(bank, narrower) and adds_just(filters[..done], bank, narrower)

    (at, condition) = filter.place_in(bank) else continue
    narrower.narrow(at, condition)
  }

  prove every answers: List<Size> {
    every at: Size {
      if reaches(narrower, answers, at) { reaches(bank, answers, at) }
    }
  } by {
    routing.no_stricter_stops_nobody_new(bank, narrower, answers, at)
  }

  narrower
}
