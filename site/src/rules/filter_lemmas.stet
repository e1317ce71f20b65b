part of filter

// Choices are the same if their labels are, and numbers if their values are.
spec fn is_same_answer(one: Question, answer: Size, other: Question, other_answer: Size) -> Bool {
  answer < one.answer_count()
    and other_answer < other.answer_count()
    and match (one.scale, other.scale) {
      (:choices(labels), :choices(others)) => labels[answer] == others[other_answer]
      (:number(..), :number(..)) => answer == other_answer
      else => false
    }
}

// However the bank is edited, a saved condition that's still applied passes just the answers that
// were chosen, and all of them.
pub proof fn keeps_its_answers(
  bank: Bank,
  at: Size,
  chosen: Condition,
  edited: Bank,
  moved_to: Size,
  applied: Condition,
) {
  require at < bank.size() and fits(chosen, bank.questions, at)
  require Filter(bank, at, chosen).means(edited, moved_to, applied)

  spec was = bank.questions[chosen.lead_in]
  spec now = edited.questions[applied.lead_in]
  claim every answer in chosen.answers {
    any it in applied.answers { is_same_answer(was, answer, now, it) }
  }

  claim every answer in applied.answers {
    any it in chosen.answers { is_same_answer(was, it, now, answer) }
  }
}

// A saved condition is still applied if its lead-in still comes first and offers all its answers.
pub proof fn outlasts_other_edits(
  bank: Bank,
  at: Size,
  chosen: Condition,
  edited: Bank,
  moved_to: Size,
  lead_in: Size,
) {
  require at < bank.size() and fits(chosen, bank.questions, at)
  require lead_in < moved_to < edited.size()
  require edited.questions[moved_to].code == bank.questions[at].code
  require edited.questions[lead_in].code == bank.questions[chosen.lead_in].code
  require every answer in chosen.answers {
    any it: Size {
      is_same_answer(bank.questions[chosen.lead_in], answer, edited.questions[lead_in], it)
    }
  }

  claim chosen.answers.is_empty() or Filter(bank, at, chosen).place_in(edited) is not none
}
