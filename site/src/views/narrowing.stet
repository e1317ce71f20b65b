// Lets the designer put conditions of their own on a question, so that fewer people are asked it.
import icons { Icon }
import widgets/range_slider { Range, Slider }
import ../attention
import ../desk
import ../rules/bank { Condition, Scale }
import ../rules/routing
import ../rules/words

// A condition that's being filled in. A lead-in with choices uses `ticked`, and any other `range`.
pub type Form { lead_in: Text, scale: Scale, ticked: List<Bool>, range: Range }

fn Form.new(lead_in: Size) -> Form {
  question = desk.original.questions[lead_in]
  count = question.answer_count()
  Form {
    lead_in: question.code,
    scale: question.scale,
    ticked: List.filled(count, false),
    range: Range { low: 0, high: count - 1 },
  }
}

// Undo or another tab may change the lead-in while the form is open. This returns none if it no
// longer comes before the question, or its boxes would now stand for other choices.
fn Form.place_before(self, at: Size) -> Size? {
  place = try desk.original.find(@lead_in)
  if place < at and desk.original.questions[place].scale == @scale { place } else { none }
}

fn Form.condition(self, lead_in: Size) -> Condition {
  match @scale {
    :choices(labels) => Condition {
      lead_in,
      answers: List.filled_by(labels.size, i => Size(i)).filter(i => @ticked[i]),
    }
    :number(..) => Condition.between(lead_in, Size(@range.low), Size(@range.high))
    :written => panic("it isn't offered as a lead-in")
  }
}

// Returns none if nothing is ticked, or the range is still whole.
pub fn Form.filled_in(self, at: Size) -> Condition? {
  lead_in = try @place_before(at)
  if self == Form(lead_in) { none } else { @condition(lead_in) }
}

pub view Narrowing(at: Size, edit form: Form?) {
  live way = routing.pull_in(desk.bank, desk.picks + [at])
  live earlier =
    desk.bank.places().filter(it => it < at and desk.bank.questions[it].scale is not :written)
  live lead_in = @form?.place_before(at)

  if at == 0 { return }
  <section class="narrowing" tabindex="-1">
    <h3>"Ask fewer people"</h3>
    for i, condition in desk.own_conditions(at) key i {
      <p class="own-condition">
        <Icon name={icons.funnel}/>
        <span>"Only if {words.condition(desk.bank, condition)}"</span>
        <button
          class="ghost small"
          aria-label="Drop the condition on {desk.title(condition.lead_in)}"
          on.click={desk.widen(at, condition.lead_in)}
        >
          "Drop"
        </button>
      </p>
    }
    <select
      aria-label="Add a condition on"
      value={@lead_in}
      on.change={@form = value.map(it => Form(it))}
    >
      <option value="">"Add a condition on an earlier question…"</option>
      <Options label="Already needed" places={@earlier.filter(it => @way.has(it))}/>
      <Options
        label="Would be pulled in as a lead-in"
        places={@earlier.filter(it => not @way.has(it))}
      />
    </select>
    if @form is some(open) and @lead_in is some(lead_in) {
      <ConditionForm
        key={open.lead_in}
        lead_in={lead_in}
        form={edit open}
        on.cancel={@form = none}
        on.apply={
          desk.narrow(at, value)
          @form = none
        }
      />
    }
  </section>
}

// A reminder, for wherever a question is listed, that it's no longer asked as the bank has it.
pub view OwnConditions(at: Size) {
  for i, condition in desk.own_conditions(at) key i {
    <p class="only-if">
      <Icon name={icons.funnel}/>"Only if {words.condition(desk.bank, condition)}"
    </p>
  }
}

view Options(label: Str, places: List<Size>) {
  if places.is_empty() { return }
  <optgroup label={label}>
    for place in places { <option value="{place}">{desk.title(place)}</option> }
  </optgroup>
}

view ConditionForm(lead_in: Size, edit form: Form, on.apply: Condition, on.cancel) {
  live _filling_in = attention.filling_in()
  live question = desk.bank.questions[lead_in]
  live condition = @form.condition(lead_in)

  <form on.submit={on.apply(@condition)}>
    <fieldset>
      <legend>{@question.wording}</legend>
      match @question.scale {
        :choices(labels) => for i, label in labels key i {
          <label><input type="checkbox" checked={edit @form.ticked[i]}/>{label}</label>
        }
        :number(highest, _) => {
          <Slider aria-label="Answers that pass" min={0} max={highest} value={edit @form.range}/>
          <output>{words.answers(@question, @condition.answers)}</output>
        }
        :written => {}
      }
    </fieldset>
    <div class="row">
      <button disabled={@condition.answers.is_empty()}>"Ask only these people"</button>
      <button type="button" class="ghost" on.click={on.cancel()}>"Cancel"</button>
    </div>
  </form>
}
