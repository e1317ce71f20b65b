// A condition of the designer's that's being filled in.
import widgets/range_slider { Range }
import ./bank { Bank, Condition, Scale }
import ./draft { Draft }
import ./filter { Filter }
import ./narrowing { narrowed }
import ./routing { is_no_stricter, reaches }

part condition_form_lemmas

// A lead-in with choices uses `ticked`, and any other `range`. `opened` has the answers that passed
// when the form was opened.
pub data ConditionForm {
  lead_in: Text,
  scale: Scale,
  opened: List<Size>,
  ticked: List<Bool>,
  range: Range,
}

// `designers` has the designer's conditions on the question. The form starts from any that's about
// this lead-in, and otherwise with nothing ticked or the whole range.
pub fn ConditionForm.new(bank: Bank, designers: [Condition], lead_in: Size) -> ConditionForm {
  require lead_in < bank.size() and bank.questions[lead_in].scale is not :written
  claim if designers.any(it => it.lead_in == lead_in) {
    every answer: Size {
      result.condition(lead_in).answers.has(answer)
        == (answer < bank.questions[lead_in].answer_count()
          and every it in designers { it.lead_in != lead_in or it.answers.has(answer) })
    }
  }

  // Picking a question applies nothing from a form that has only been opened.
  claim every place: Size { result.filled_in(place) is none }

  question = bank.questions[lead_in]
  saved = designers.filter(it => it.lead_in == lead_in)
  is_blank = saved.is_empty() and question.scale is :choices(_)
  offered = List.filled_by(question.answer_count(), i => Size(i))
  opened = offered.filter(answer => not is_blank and saved.all(it => it.answers.has(answer)))
  prove every answer: Size { offered.has(answer) == (answer < question.answer_count()) }
  ConditionForm {
    lead_in: question.code,
    scale: question.scale,
    opened,
    ticked: ticks_at(opened, question.answer_count()),
    range: span(opened),
  }
}

fn ticks_at(places: [Size], box_count: Size) -> List<Bool> {
  List.filled_by(box_count, i => places.has(i))
}

fn places_ticked(ticked: [Bool]) -> List<Size> {
  claim never panics
  claim every at: Size { result.has(at) == (at < ticked.size and ticked[at]) }

  List.filled_by(ticked.size, i => Size(i)).filter(i => ticked[i])
}

fn span(numbers: [Size]) -> Range {
  Range { low: numbers.min() else 0, high: numbers.max() else 0 }
}

// Returns where its lead-in is now, since an edit or another tab may change that while the form is
// open. The form is put aside, and this returns none, if the lead-in no longer comes before the
// question, or the boxes would now stand for other choices.
pub fn ConditionForm.lead_in_before(self, bank: Bank, at: Size) -> Size? {
  place = try bank.find(@lead_in)
  if place < at and bank.questions[place].scale == @scale { place } else { none }
}

pub fn ConditionForm.condition(self, lead_in: Size) -> Condition {
  match @scale {
    :choices(_) => Condition { lead_in, answers: places_ticked(@ticked) }

    // Saved numbers may have gaps, which a range can't show.
    :number(..) if @range == span(@opened) => Condition { lead_in, answers: @opened }
    :number(..) => Condition.between(lead_in, Size(@range.low), Size(@range.high))
    :written => panic("it isn't offered as a lead-in")
  }
}

// The condition that picking the question applies. There's none if the form has nothing ticked, or
// is as it was opened.
pub fn ConditionForm.filled_in(self, lead_in: Size) -> Condition? {
  if @ticked == ticks_at(@opened, @ticked.size) and @range == span(@opened) { return none }
  condition = @condition(lead_in)
  if condition.answers.is_empty() { none } else { condition }
}
