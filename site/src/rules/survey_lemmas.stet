part of survey

proof fn time_grows_by_what_is_new(survey: Survey, picks: [Size], candidate: Size) {
  claim survey.time(picks + [candidate])
    == survey.time(picks)
      + survey.bank.places().sum(at => if is_new(survey.bank, picks, candidate, at) {
        survey.question_time(at)
      } else {
        0
      })

  // Both totals are taken question by question, so that they can be compared.
  time_by_question(survey, picks)
  time_by_question(survey, picks + [candidate])

  // One more pick needs all that was needed before, and whatever it needs itself.
  prove every at in survey.bank.places() {
    is_needed(survey.bank, picks + [candidate], at)
      == (is_needed(survey.bank, picks, at) or routing.needs(survey.bank, candidate, at))
  }
}

// Adding up person by person gives the same as adding up question by question.
proof fn time_by_question(survey: Survey, picks: [Size]) {
  claim survey.time(picks) == survey.bank.places()
    .sum(at => if is_needed(survey.bank, picks, at) { survey.question_time(at) } else { 0 })

  sum_by_rows_or_columns(
    survey.respondents,
    survey.bank.places(),
    (it, at) => time_on(survey.bank, picks, it.person, at),
    it => time_of(survey.bank, picks, it.person),
    at => if is_needed(survey.bank, picks, at) { survey.question_time(at) } else { 0 },
  )
}

proof fn nothing_is_new_twice(bank: Bank, picks: [Size], candidate: Size) {
  claim if is_needed(bank, picks, candidate) {
    every at: Size { not is_new(bank, picks, candidate, at) }
  }

  prove every pick in picks {
    every at: Size {
      if routing.needs(bank, pick, candidate) and routing.needs(bank, candidate, at) {
        routing.needs(bank, pick, at)
      }
    }
  } by {
    routing.needs_carry_over(bank, pick, candidate)
  }
}

// Marks spare someone the known questions, and each other question takes what it would with none.
pub proof fn marks_spare_just_the_known(
  bank: Bank,
  codes: [Text],
  picks: [Size],
  person: Person,
  at: Size,
) {
  require at < bank.size() and not bank.questions[at].is_known
  claim time_on(bank.knowing(codes), picks, person, at)
    == if codes.has(bank.questions[at].code) { 0 } else { time_on(bank, picks, person, at) }

  proof routing.marks_change_no_route(bank, codes, person.answers, at)
  prove every pick in picks {
    routing.needs(bank.knowing(codes), pick, at) == routing.needs(bank, pick, at)
  } by {
    routing.marks_change_no_route(bank, codes, person.answers, pick)
  }
}
