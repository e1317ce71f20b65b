// A condition of the designer's that's being filled in.
import widgets/range_slider { Range }
import ./bank { Bank, Condition, Question, Scale }
import ./draft { Draft, Filter, narrowed }
import ./routing { reaches }

// A lead-in with choices uses `ticked`, and any other `range`. `opened` has the answers that passed
// when the form was opened.
pub data Form { lead_in: Text, scale: Scale, opened: List<Size>, ticked: List<Bool>, range: Range }

// `designers` has the designer's conditions on the question. The form starts from any that's about
// this lead-in, and otherwise with nothing ticked or the whole range.
pub fn Form.new(bank: Bank, designers: [Condition], lead_in: Size) -> Form {
  require lead_in < bank.size() and bank.questions[lead_in].scale is not :written
  claim if designers.any(it => it.lead_in == lead_in) {
    every answer: Size {
      result.condition(lead_in).answers.has(answer)
        == (answer < bank.questions[lead_in].answer_count()
          and every it in designers { it.lead_in != lead_in or it.answers.has(answer) })
    }
  }

  // Picking a question applies nothing from a form that has only been opened.
  claim every at: Size { result.filled_in(bank, at) is none }

  question = bank.questions[lead_in]
  saved = designers.filter(it => it.lead_in == lead_in)
  is_blank = saved.is_empty() and question.scale is :choices(_)
  offered = List.filled_by(question.answer_count(), i => Size(i))
  opened = offered.filter(answer => not is_blank and saved.all(it => it.answers.has(answer)))
  prove every answer: Size { offered.has(answer) == (answer < question.answer_count()) }
  Form.passing(question, opened)
}

fn Form.passing(lead_in: Question, answers: [Size]) -> Form {
  Form {
    lead_in: lead_in.code,
    scale: lead_in.scale,
    opened: answers,
    ticked: List.filled_by(lead_in.answer_count(), i => answers.has(i)),
    range: span(answers),
  }
}

fn places_ticked(ticked: [Bool]) -> List<Size> {
  claim never panics
  claim every at: Size { result.has(at) == (at < ticked.size and ticked[at]) }

  List.filled_by(ticked.size, i => Size(i)).filter(i => ticked[i])
}

fn span(numbers: [Size]) -> Range {
  Range { low: numbers.min() else 0, high: numbers.max() else 0 }
}

// An edit or another tab may change the lead-in while the form is open. This returns none if it no
// longer comes before the question, or its boxes would now stand for other choices.
pub fn Form.place_before(self, bank: Bank, at: Size) -> Size? {
  place = try bank.find(@lead_in)
  if place < at and bank.questions[place].scale == @scale { place } else { none }
}

pub fn Form.condition(self, lead_in: Size) -> Condition {
  match @scale {
    :choices(_) => Condition { lead_in, answers: places_ticked(@ticked) }

    // Saved numbers may have gaps, which a range can't show.
    :number(..) if @range == span(@opened) => Condition { lead_in, answers: @opened }
    :number(..) => Condition.between(lead_in, Size(@range.low), Size(@range.high))
    :written => panic("it isn't offered as a lead-in")
  }
}

// Returns none if it has been put aside, has nothing ticked, or is as it was opened.
pub fn Form.filled_in(self, bank: Bank, at: Size) -> Condition? {
  lead_in = try @place_before(bank, at)
  if self == Form.passing(bank.questions[lead_in], @opened) { return none }
  condition = @condition(lead_in)
  if condition.answers.is_empty() { none } else { condition }
}

// Reopening a condition and applying it unchanged leaves the same people reaching each question.
pub proof fn reopening_changes_no_reach(
  bank: Bank,
  draft: Draft,
  at: Size,
  lead_in: Size,
  answers: [Size],
  target: Size,
) {
  require at < bank.size() and narrowed(bank, draft.filters) returns _

  spec before = narrowed(bank, draft.filters)
  spec designers = before.questions[at].conditions[bank.questions[at].conditions.size..]

  require any it in designers { it.lead_in == lead_in }
  require Form(bank, designers, lead_in) returns _

  spec applied = Form(bank, designers, lead_in).condition(lead_in)

  require Filter(bank, at, applied) returns _

  spec filters = filters_after(draft, Filter(bank, at, applied))

  require narrowed(bank, filters) returns _

  spec after = narrowed(bank, filters)
  claim reaches(after, answers, target) == reaches(before, answers, target)

  // The two have the same conditions, apart from those that the applied one replaces.
  prove every other, question in bank.questions {
    every it in before.questions[other].conditions[question.conditions.size..] {
      (other == at and it.lead_in == lead_in)
        or after.questions[other].conditions[question.conditions.size..].has(it)
    }
  }

  prove every other, question in bank.questions {
    every it in after.questions[other].conditions[question.conditions.size..] {
      (other == at and it == applied)
        or before.questions[other].conditions[question.conditions.size..].has(it)
    }
  }

  // Nobody is lost.
  prove is_no_stricter(after, before, answers)
  no_stricter_stops_nobody_new(after, before, answers, target)

  // Nobody is gained.
  prove is_no_stricter(before, after, answers)
  no_stricter_stops_nobody_new(before, after, answers, target)
}

spec fn filters_after(draft: Draft, applied: Filter) -> List<Filter> {
  var changed = draft
  changed.narrow(applied)
  changed.filters
}

// No question has another lead-in, or a condition that alone would stop someone with these answers.
spec fn is_no_stricter(looser: Bank, bank: Bank, answers: [Size]) -> Bool {
  looser.size() == bank.size() and every at, question in bank.questions {
    every condition in looser.questions[at].conditions {
      (any it in question.conditions { it.lead_in == condition.lead_in })
        and (condition.accepts(answers)
          or any it in question.conditions { not it.accepts(answers) })
    }
  }
}

proof fn no_stricter_stops_nobody_new(looser: Bank, bank: Bank, answers: [Size], at: Size) {
  require is_no_stricter(looser, bank, answers)
  claim if reaches(bank, answers, at) { reaches(looser, answers, at) }
  decreases at

  if at < bank.size() {
    prove every it in bank.questions[at].conditions {
      if reaches(bank, answers, it.lead_in) { reaches(looser, answers, it.lead_in) }
    } by {
      no_stricter_stops_nobody_new(looser, bank, answers, it.lead_in)
    }
  }
}
