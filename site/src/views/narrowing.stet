// Lets the designer put conditions of their own on a question, so that fewer people are asked it.
import icons { Icon }
import widgets/range_slider { Range, Slider }
import ../desk
import ../rules/bank { Condition }
import ../rules/routing
import ../rules/words

pub view Narrowing(at: Size) {
  var lead_in: Size? = none
  live way = routing.pull_in(desk.bank, desk.picks + [at])
  live earlier = desk.bank.places().filter(it => it < at)

  if at == 0 { return }
  <section class="narrowing" tabindex="-1">
    <h3>"Ask fewer people"</h3>
    for i, condition in desk.own_conditions(at) key i {
      <p class="own-condition">
        <Icon name={icons.funnel}/>
        <span>"Only if {words.condition(desk.bank, condition)}"</span>
        <button
          class="ghost small"
          aria-label="Drop the condition on {desk.title(condition.lead_in)}"
          on.click={desk.widen(at, condition.lead_in)}
        >
          "Drop"
        </button>
      </p>
    }
    <select aria-label="Add a condition on" value={edit @lead_in}>
      <option value="">"Add a condition on an earlier question…"</option>
      <Options label="Already needed" places={@earlier.filter(it => @way.has(it))}/>
      <Options
        label="Would be pulled in as a lead-in"
        places={@earlier.filter(it => not @way.has(it))}
      />
    </select>
    if @lead_in is some(chosen) {
      <ConditionForm
        key={chosen}
        lead_in={chosen}
        on.cancel={@lead_in = none}
        on.apply={
          desk.narrow(at, value)
          @lead_in = none
        }
      />
    }
  </section>
}

// A reminder, for wherever a question is listed, that it's no longer asked as the bank has it.
pub view OwnConditions(at: Size) {
  for i, condition in desk.own_conditions(at) key i {
    <p class="only-if">
      <Icon name={icons.funnel}/>"Only if {words.condition(desk.bank, condition)}"
    </p>
  }
}

view Options(label: Str, places: List<Size>) {
  if places.is_empty() { return }
  <optgroup label={label}>
    for place in places { <option value="{place}">{desk.title(place)}</option> }
  </optgroup>
}

view ConditionForm(lead_in: Size, on.apply: Condition, on.cancel) {
  live question = desk.bank.questions[lead_in]
  var ticked = List.filled(@question.answer_count(), false)
  var range = Range { low: 0, high: @question.answer_count() - 1 }
  live condition = match @question.scale {
    :choices(labels) => Condition {
      lead_in,
      answers: List.filled_by(labels.size, i => Size(i)).filter(i => @ticked[i]),
    }
    :number(..) => Condition.between(lead_in, Size(@range.low), Size(@range.high))
  }

  <form on.submit={on.apply(@condition)}>
    <fieldset>
      <legend>{@question.wording}</legend>
      match @question.scale {
        :choices(labels) => for i, label in labels key i {
          <label><input type="checkbox" checked={edit @ticked[i]}/>{label}</label>
        }
        :number(highest, _) => {
          <Slider aria-label="Answers that pass" min={0} max={highest} value={edit @range}/>
          <output>{words.answers(@question, @condition.answers)}</output>
        }
      }
    </fieldset>
    <div class="row">
      <button disabled={@condition.answers.is_empty()}>"Ask only these people"</button>
      <button type="button" class="ghost" on.click={on.cancel()}>"Cancel"</button>
    </div>
  </form>
}
