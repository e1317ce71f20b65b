part of condition_form

// Reopening a condition and applying it unchanged leaves the same people reaching each question.
pub proof fn reopening_changes_no_reach(
  bank: Bank,
  draft: Draft,
  at: Size,
  lead_in: Size,
  answers: [Size],
  target: Size,
) {
  require at < bank.size() and narrowed(bank, draft.filters) returns _

  spec before = narrowed(bank, draft.filters)
  spec designers = before.questions[at].conditions[bank.questions[at].conditions.size..]

  require any it in designers { it.lead_in == lead_in }
  require ConditionForm(bank, designers, lead_in) returns _

  spec applied = ConditionForm(bank, designers, lead_in).condition(lead_in)

  require Filter(bank, at, applied) returns _

  spec filters = filters_after(draft, Filter(bank, at, applied))

  require narrowed(bank, filters) returns _

  spec after = narrowed(bank, filters)
  claim reaches(after, answers, target) == reaches(before, answers, target)

  // The two have the same conditions, apart from those that the applied one replaces.
  prove every other, question in bank.questions {
    every it in before.questions[other].conditions[question.conditions.size..] {
      (other == at and it.lead_in == lead_in)
        or after.questions[other].conditions[question.conditions.size..].has(it)
    }
  }

  prove every other, question in bank.questions {
    every it in after.questions[other].conditions[question.conditions.size..] {
      (other == at and it == applied)
        or before.questions[other].conditions[question.conditions.size..].has(it)
    }
  }

  // Nobody is lost.
  prove is_no_stricter(after, before, answers)
  routing.no_stricter_stops_nobody_new(after, before, answers, target)

  // Nobody is gained.
  prove is_no_stricter(before, after, answers)
  routing.no_stricter_stops_nobody_new(before, after, answers, target)
}

spec fn filters_after(draft: Draft, applied: Filter) -> List<Filter> {
  var changed = draft
  changed.narrow(applied)
  changed.filters
}
