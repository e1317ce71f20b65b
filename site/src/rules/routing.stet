// Who reaches a question, and which earlier questions it can't do without. Those who reach one are
// asked it, unless it's known.
import ./bank { Bank }

part routing_lemmas

// Someone reaches a question if, for each of its conditions, they reached the lead-in and gave an
// answer that passes. `answers` is what they'd say to each question if it were put to them.
pub spec fn reaches(bank: Bank, answers: [Size], at: Size) -> Bool {
  decreases at

  at < bank.size() and every condition in bank.questions[at].conditions {
    reaches(bank, answers, condition.lead_in) and condition.accepts(answers)
  }
}

// A question needs itself, and all that its lead-ins need.
pub spec fn needs(bank: Bank, at: Size, other: Size) -> Bool {
  claim if result { other <= at }
  decreases at

  if at >= bank.size() { return false }
  at == other
    or any condition in bank.questions[at].conditions { needs(bank, condition.lead_in, other) }
}

pub spec fn passes_all(bank: Bank, answers: [Size], at: Size) -> Bool {
  every other, question in bank.questions {
    if needs(bank, at, other) {
      every it in question.conditions { it.accepts(answers) }
    }
  }
}

pub spec fn is_needed(bank: Bank, picks: [Size], at: Size) -> Bool {
  any pick in picks { needs(bank, pick, at) }
}

// Takes one person through the whole bank, and says of each question whether they reach it.
pub fn route(bank: Bank, answers: [Size]) -> List<Bool> {
  claim result.size == bank.size()
  claim every at, is_reached in result { is_reached == reaches(bank, answers, at) }

  var reached = List<Bool>()
  for question in bank.questions {
    reached.push(question.conditions.all(it => reached[it.lead_in] and it.accepts(answers)))
  }

  reached
}

// Returns the picked questions and all their lead-ins, each once, in the interview's order.
pub fn pull_in(bank: Bank, picks: [Size]) -> List<Size> {
  claim result == bank.places().filter(at => is_needed(bank, picks, at))
  claim every at: Size { result.has(at) == is_needed(bank, picks, at) }

  // No question comes twice, or without a question whose answer it turns on.
  claim every i in 1..result.size { result[i - 1] < result[i] }
  claim every at in result {
    at < bank.size() and every it in bank.questions[at].conditions { result.has(it.lead_in) }
  }

  marks = mark_needed(bank, picks)
  bank.places().filter(at => marks[at])
}

fn mark_needed(bank: Bank, picks: [Size]) -> List<Bool> {
  claim result.size == bank.size()
  claim every at, is_marked in result { is_marked == is_needed(bank, picks, at) }
  claim is_closed_from(bank, result, 0)

  var marks = List.filled_by(bank.size(), at => picks.has(at))

  // Lead-ins come earlier than what they lead to, so one pass from the end finds them all.
  for at in reverse 0..bank.size() {
    invariant marks.size == bank.size() and is_closed_from(bank, marks, at)
    invariant every other, is_marked in marks {
      if picks.has(other) { is_marked }
    }

    invariant every other, is_marked in marks {
      if is_marked { is_needed(bank, picks, other) }
    }

    if not marks[at] { continue }
    spec before = marks
    conditions = bank.questions[at].conditions
    for done, condition in conditions {
      invariant marks.size == before.size
      invariant every other, is_marked in marks {
        is_marked == (before[other] or any it in conditions[..done] { it.lead_in == other })
      }

      marks[condition.lead_in] = true
    }

    prove every pick in picks {
      every it in conditions {
        if needs(bank, pick, at) { needs(bank, pick, it.lead_in) }
      }
    } by {
      lead_ins_are_needed(bank, pick, at)
    }
  }

  prove every pick in picks {
    every other in 0..marks.size {
      if needs(bank, pick, other) { marks[other] }
    }
  } by {
    closed_marks_cover(bank, marks, pick)
  }

  marks
}
