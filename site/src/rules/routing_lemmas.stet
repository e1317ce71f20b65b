part of routing

// From this question on, each one that's marked has its lead-ins marked too.
spec fn is_closed_from(bank: Bank, marks: [Bool], from: Int) -> Bool {
  marks.size == bank.size() and every at, question in bank.questions {
    if at >= from and marks[at] {
      every it in question.conditions { marks[it.lead_in] }
    }
  }
}

pub proof fn lead_ins_are_needed(bank: Bank, at: Size, other: Size) {
  claim if needs(bank, at, other) {
    every it in bank.questions[other].conditions { needs(bank, at, it.lead_in) }
  }

  decreases at

  if at < bank.size() {
    prove every first in bank.questions[at].conditions {
      if needs(bank, first.lead_in, other) {
        every it in bank.questions[other].conditions { needs(bank, first.lead_in, it.lead_in) }
      }
    } by {
      lead_ins_are_needed(bank, first.lead_in, other)
    }
  }
}

proof fn closed_marks_cover(bank: Bank, marks: [Bool], at: Size) {
  require is_closed_from(bank, marks, 0)
  claim every other in 0..marks.size {
    if needs(bank, at, other) and marks[at] { marks[other] }
  }

  decreases at

  if at < bank.size() {
    prove every it in bank.questions[at].conditions {
      every other in 0..marks.size {
        if needs(bank, it.lead_in, other) and marks[it.lead_in] { marks[other] }
      }
    } by {
      closed_marks_cover(bank, marks, it.lead_in)
    }
  }
}

// Reaching a question is the same as passing every condition on the way to it.
pub proof fn reaching_is_passing_all(bank: Bank, answers: [Size], at: Size) {
  require at < bank.size()
  claim reaches(bank, answers, at) == passes_all(bank, answers, at)
  decreases at

  prove every it in bank.questions[at].conditions {
    reaches(bank, answers, it.lead_in) == passes_all(bank, answers, it.lead_in)
  } by {
    reaching_is_passing_all(bank, answers, it.lead_in)
  }
}

// A question needs whatever is needed by something that it needs.
pub proof fn needs_carry_over(bank: Bank, at: Size, middle: Size) {
  claim every other: Size {
    if needs(bank, at, middle) and needs(bank, middle, other) { needs(bank, at, other) }
  }

  decreases at

  if at < bank.size() {
    prove every it in bank.questions[at].conditions {
      every other: Size {
        if needs(bank, it.lead_in, middle) and needs(bank, middle, other) {
          needs(bank, it.lead_in, other)
        }
      }
    } by {
      needs_carry_over(bank, it.lead_in, middle)
    }
  }
}

// Conditions go by the record, so the same people reach each question, by the same lead-ins.
pub proof fn marks_change_no_route(bank: Bank, codes: [Text], answers: [Size], at: Size) {
  claim reaches(bank.knowing(codes), answers, at) == reaches(bank, answers, at)
  claim every other: Size {
    needs(bank.knowing(codes), at, other) == needs(bank, at, other)
  }

  decreases at

  if at < bank.size() {
    prove every it in bank.questions[at].conditions {
      reaches(bank.knowing(codes), answers, it.lead_in) == reaches(bank, answers, it.lead_in)
        and every other: Size {
          needs(bank.knowing(codes), it.lead_in, other) == needs(bank, it.lead_in, other)
        }
    } by {
      marks_change_no_route(bank, codes, answers, it.lead_in)
    }
  }
}

// No question has another lead-in, or a condition that alone would stop someone with these answers.
pub spec fn is_no_stricter(looser: Bank, bank: Bank, answers: [Size]) -> Bool {
  looser.size() == bank.size() and every at, question in bank.questions {
    every condition in looser.questions[at].conditions {
      (any it in question.conditions { it.lead_in == condition.lead_in })
        and (condition.accepts(answers)
          or any it in question.conditions { not it.accepts(answers) })
    }
  }
}

pub proof fn no_stricter_stops_nobody_new(looser: Bank, bank: Bank, answers: [Size], at: Size) {
  require is_no_stricter(looser, bank, answers)
  claim if reaches(bank, answers, at) { reaches(looser, answers, at) }
  decreases at

  if at < bank.size() {
    prove every it in bank.questions[at].conditions {
      if reaches(bank, answers, it.lead_in) { reaches(looser, answers, it.lead_in) }
    } by {
      no_stricter_stops_nobody_new(looser, bank, answers, it.lead_in)
    }
  }
}
