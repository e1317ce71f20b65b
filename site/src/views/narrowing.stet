// Lets the designer put further conditions on a question, so that fewer people are asked it.
import icons { Icon }
import widgets/range_slider { Slider }
import ../attention
import ../desk
import ../rules/bank { Condition }
import ../rules/condition_form { ConditionForm }
import ../rules/routing
import ../rules/words

const form_id: HtmlName = "condition-form"

// `lead_in` is the place of the form's lead-in. It's none if there's no form, or that's put aside.
pub view Narrowing(at: Size, edit form: ConditionForm?, lead_in: Size?) {
  live way = routing.pull_in(desk.bank, desk.picks + [at])
  live earlier =
    desk.bank.places().filter(it => it < at and desk.bank.questions[it].scale is not :written)

  // A lead-in has to come earlier, so the first question can have no condition.
  if at == 0 { return }
  <section class="narrowing" tabindex="-1">
    <h3>"Ask fewer people"</h3>
    for i, condition in desk.designers_conditions(at) key i {
      <p class="designers-condition">
        <Icon name={icons.funnel}/>
        <span>"Only if {words.condition(desk.bank, condition)}"</span>
        <button
          class="ghost small"
          aria-label="Drop the condition on {desk.title(condition.lead_in)}"
          on.click={desk.widen(at, condition.lead_in)}
        >
          "Drop"
        </button>
      </p>
    }
    <select
      id="lead-in"
      aria-label="Add a condition on"
      value={lead_in}
      on.change={
        @form = value.map(it => ConditionForm(desk.merged, desk.designers_conditions(at), it))

        // The form opens below this, and would otherwise be behind the footer.
        Window.scroll_to("lead-in")
      }
    >
      <option value="">"Add a condition on an earlier question…"</option>
      <Options label="Already needed" places={@earlier.filter(it => @way.has(it))}/>
      <Options
        label="Would be pulled in as a lead-in"
        places={@earlier.filter(it => not @way.has(it))}
      />
    </select>
    if @form is some(open) and lead_in is some(place) {
      <ConditionFields
        key={open.lead_in}
        lead_in={place}
        form={edit open}
        on.apply={
          desk.narrow(at, value)
          @form = none
        }
      />
    }
  </section>
}

// The form's buttons go in the footer of the details, which is always in sight.
pub view ConditionButtons(edit form: ConditionForm?, lead_in: Size?) {
  open = @form else return
  place = lead_in else return

  <div class="row condition-buttons">
    <button form={form_id} disabled={open.condition(place).answers.is_empty()}>
      "Ask only these people"
    </button>
    <button class="ghost" on.click={@form = none}>"Cancel"</button>
  </div>
}

view Options(label: Str, places: List<Size>) {
  if places.is_empty() { return }
  <optgroup label={label}>
    for place in places { <option value="{place}">{desk.title(place)}</option> }
  </optgroup>
}

view ConditionFields(lead_in: Size, edit form: ConditionForm, on.apply: Condition) {
  live _filling_in = attention.filling_in()
  live question = desk.bank.questions[lead_in]
  live condition = @form.condition(lead_in)

  <form id={form_id} on.submit={on.apply(@condition)}>
    <fieldset>
      <legend>{@question.wording}</legend>
      match @question.scale {
        :choices(labels) => for i, label in labels key i {
          <label><input type="checkbox" checked={edit @form.ticked[i]}/>{label}</label>
        }
        :number(highest, _) => {
          <Slider aria-label="Answers that pass" min={0} max={highest} value={edit @form.range}/>
          <output>{words.answers(@question, @condition.answers)}</output>
        }
        :written => {}
      }
    </fieldset>
  </form>
}
