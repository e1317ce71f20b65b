// Proves that writing, editing or deleting one question leaves the others' answers and reach alone.
import ./bank { Bank, Condition }
import ./draft { Draft }
import ./filter { Filter }
import ./narrowing { narrowed }
import ./own { OwnQuestion, answering, merged }
import ./routing { needs, reaches }
import ./survey { Person }

// Two drafts have the same questions and filters, apart from this question and those that name it.
pub spec fn differ_only_in(one: Draft, other: Draft, code: Text) -> Bool {
  has_the_rest_of(one, other, code) and has_the_rest_of(other, one, code)
}

spec fn has_the_rest_of(one: Draft, other: Draft, code: Text) -> Bool {
  (every it in other.questions { it.code() == code or one.questions.has(it) })
    and every it in other.filters {
      it.question == code or it.lead_in == code or one.filters.has(it)
    }
}

spec fn answers_agree(one: Bank, answers: [Size], other: Bank, others: [Size], code: Text) -> Bool {
  answers.size == one.size()
    and others.size == other.size()
    and every at, question in one.questions {
      every moved, it in other.questions {
        if it.code == question.code and it.code != code { answers[at] == others[moved] }
      }
    }
}

pub proof fn other_answers_stay(
  bank: Bank,
  one: Draft,
  other: Draft,
  code: Text,
  people: [Person],
  i: Size,
) {
  require differ_only_in(one, other, code) and i < people.size
  require answering(bank, one.questions, people) returns _
  require answering(bank, other.questions, people) returns _
  require merged(bank, one.questions) returns _
  require merged(bank, other.questions) returns _
  claim answers_agree(
    merged(bank, one.questions),
    answering(bank, one.questions, people)[i].answers,
    merged(bank, other.questions),
    answering(bank, other.questions, people)[i].answers,
    code,
  )
}

// This holds of any draft that has been opened.
spec fn applies_all_filters(bank: Bank, draft: Draft) -> Bool {
  (merged(bank, draft.questions) returns _)
    and (narrowed(merged(bank, draft.questions), draft.filters) returns _)
    and every it in draft.filters { it.place_in(merged(bank, draft.questions)) is not none }
}

spec fn follows_from(bank: Bank, at: Size, code: Text) -> Bool {
  any lead_in, it in bank.questions { it.code == code and needs(bank, at, lead_in) }
}

// A question that follows from the changed one in neither draft is reached by the same people in
// both.
pub proof fn other_reaches_stay(
  bank: Bank,
  one: Draft,
  other: Draft,
  code: Text,
  people: [Person],
  i: Size,
  at: Size,
  moved: Size,
) {
  require differ_only_in(one, other, code) and i < people.size
  require answering(bank, one.questions, people) returns _
  require answering(bank, other.questions, people) returns _
  require applies_all_filters(bank, one) and applies_all_filters(bank, other)

  spec before = narrowed(merged(bank, one.questions), one.filters)
  spec after = narrowed(merged(bank, other.questions), other.filters)
  spec answers = answering(bank, one.questions, people)[i].answers
  spec others = answering(bank, other.questions, people)[i].answers

  require at < before.size() and moved < after.size()
  require before.questions[at].code == after.questions[moved].code
  require not follows_from(before, at, code) and not follows_from(after, moved, code)

  claim reaches(before, answers, at) == reaches(after, others, moved)

  other_answers_stay(bank, one, other, code, people, i)
  other_conditions_stay(bank, one, other, code)
  other_conditions_stay(bank, other, one, code)
  reaching_carries_over(before, answers, at, after, others, moved, code)
  reaching_carries_over(after, others, moved, before, answers, at, code)
}

// One bank has each of the other's conditions that doesn't name this question.
spec fn has_conditions_of(one: Bank, other: Bank, code: Text) -> Bool {
  every question in one.questions {
    every moved in other.questions {
      every condition in moved.conditions {
        if moved.code == question.code
            and moved.code != code
            and other.questions[condition.lead_in].code != code {
          any it in question.conditions {
            it.answers == condition.answers
              and one.questions[it.lead_in].code == other.questions[condition.lead_in].code
          }
        }
      }
    }
  }
}

proof fn other_conditions_stay(bank: Bank, one: Draft, other: Draft, code: Text) {
  require differ_only_in(one, other, code)
  require applies_all_filters(bank, one) and applies_all_filters(bank, other)
  claim has_conditions_of(
    narrowed(merged(bank, one.questions), one.filters),
    narrowed(merged(bank, other.questions), other.filters),
    code,
  )

  spec before = narrowed(merged(bank, one.questions), one.filters)
  spec after = narrowed(merged(bank, other.questions), other.filters)
  prove every at, question in before.questions {
    every moved, it in after.questions {
      every k, condition in it.conditions {
        if it.code == question.code
            and it.code != code
            and after.questions[condition.lead_in].code != code {
          has_condition(before, at, after, condition)
        }
      }
    }
  } by {
    a_condition_stays(bank, one, other, code, at, moved, k)
  }
}

spec fn has_condition(one: Bank, at: Size, other: Bank, condition: Condition) -> Bool {
  at < one.size() and condition.lead_in < other.size() and any it in one.questions[at].conditions {
    it.answers == condition.answers
      and one.questions[it.lead_in].code == other.questions[condition.lead_in].code
  }
}

proof fn a_condition_stays(
  bank: Bank,
  one: Draft,
  other: Draft,
  code: Text,
  at: Size,
  moved: Size,
  k: Size,
) {
  require differ_only_in(one, other, code)
  require applies_all_filters(bank, one) and applies_all_filters(bank, other)

  spec was = merged(bank, one.questions)
  spec now = merged(bank, other.questions)
  spec before = narrowed(was, one.filters)
  spec after = narrowed(now, other.filters)

  require at < before.size() and moved < after.size() and k < after.questions[moved].conditions.size

  spec condition = after.questions[moved].conditions[k]
  spec is_spared = before.questions[at].code == after.questions[moved].code
    and after.questions[moved].code != code
    and after.questions[condition.lead_in].code != code
  claim if is_spared { has_condition(before, at, after, condition) }

  if is_spared {
    if k < now.questions[moved].conditions.size {
      the_banks_condition_stays(bank, one.questions, other.questions, at, moved, k)
    } else {
      prove after.questions[moved].conditions[now.questions[moved].conditions.size..].has(condition)
      prove every it in one.filters {
        if it.means(now, moved, condition) { has_condition(before, at, now, condition) }
      } by {
        a_filter_means_the_same(bank, one, other, code, it, at, moved, condition)
      }
    }
  }
}

proof fn the_banks_condition_stays(
  bank: Bank,
  one: [OwnQuestion],
  other: [OwnQuestion],
  at: Size,
  moved: Size,
  k: Size,
) {
  require merged(bank, one) returns _
  require merged(bank, other) returns _

  spec was = merged(bank, one)
  spec now = merged(bank, other)

  require at < was.size() and moved < now.size() and k < now.questions[moved].conditions.size
  require was.questions[at].code == now.questions[moved].code

  claim has_condition(was, at, now, now.questions[moved].conditions[k])
}

proof fn a_filter_means_the_same(
  bank: Bank,
  one: Draft,
  other: Draft,
  code: Text,
  filter: Filter,
  at: Size,
  moved: Size,
  condition: Condition,
) {
  require differ_only_in(one, other, code) and one.filters.has(filter)
  require applies_all_filters(bank, one) and applies_all_filters(bank, other)

  spec was = merged(bank, one.questions)
  spec now = merged(bank, other.questions)
  spec is_spared = filter.means(now, moved, condition)
    and filter.lead_in != code
    and was.find(filter.question) == at
  claim if is_spared {
    has_condition(narrowed(was, one.filters), at, now, condition)
  }

  if is_spared and filter.place_in(was) is some((_, meant)) {
    prove filter.means(was, at, meant)
    a_scale_stays(bank, one, other, code, meant.lead_in, condition.lead_in)
    prove meant.answers == condition.answers
    prove narrowed(was, one.filters).questions[at].conditions[was.questions[at].conditions.size..]
      .has(meant)
  }
}

proof fn a_scale_stays(bank: Bank, one: Draft, other: Draft, code: Text, at: Size, moved: Size) {
  require differ_only_in(one, other, code)
  require merged(bank, one.questions) returns _
  require merged(bank, other.questions) returns _

  spec was = merged(bank, one.questions)
  spec now = merged(bank, other.questions)

  require at < was.size() and moved < now.size()
  require was.questions[at].code == now.questions[moved].code and was.questions[at].code != code

  claim was.questions[at].scale == now.questions[moved].scale
}

proof fn reaching_carries_over(
  one: Bank,
  answers: [Size],
  at: Size,
  other: Bank,
  others: [Size],
  moved: Size,
  code: Text,
) {
  require has_conditions_of(one, other, code) and answers_agree(one, answers, other, others, code)
  require at < one.size() and moved < other.size()
  claim if one.questions[at].code == other.questions[moved].code
      and not follows_from(other, moved, code)
      and reaches(one, answers, at) {
    reaches(other, others, moved)
  }

  decreases moved

  prove every it in one.questions[at].conditions {
    every condition in other.questions[moved].conditions {
      if one.questions[it.lead_in].code == other.questions[condition.lead_in].code
          and not follows_from(other, condition.lead_in, code)
          and reaches(one, answers, it.lead_in) {
        reaches(other, others, condition.lead_in)
      }
    }
  } by {
    reaching_carries_over(one, answers, it.lead_in, other, others, condition.lead_in, code)
  }
}
