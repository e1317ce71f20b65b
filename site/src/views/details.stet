// One question in full: who gets to it, and where its time goes.
import icons { Icon }
import widgets/dialog
import ../attention
import ../data/sample
import ../desk
import ../keys
import ../rules/bank { Condition }
import ../rules/condition_form { ConditionForm }
import ../rules/funnel
import ../rules/own { OwnQuestion }
import ../rules/routing
import ../rules/words
import ./bars { Bar }
import ./clash { ClashDiagram }
import ./labels { Badges }
import ./narrowing { ConditionButtons, Narrowing }
import ./refusal { Breaks }

pub view Details(at: Size) {
  var form: ConditionForm? = none

  // It's none while the form is put aside, and then nothing shows the form or applies it.
  live lead_in = @form?.lead_in_before(desk.merged, at)
  question = desk.bank.questions[at]
  own_question = desk.own_question(at)

  fn filled_in() -> Condition? { @form?.filled_in(try @lead_in) }

  <dialog.Dialog
    class="details"
    aria-label="Question"
    on.close={attention.inspect(none)}
    on.keydown={keys.press(event)}
  >
    <header>
      <hgroup>
        <h2>{question.wording}</h2>
        <p class="labelled">
          "{question.title} · {question.topic} · {question.seconds} s to ask"
          <Badges at={at}/>
        </p>
      </hgroup>
      <button class="ghost icon" aria-label="Close" on.click={attention.inspect(none)}>
        <Icon name={icons.x}/>
      </button>
    </header>
    <ul class="answers" aria-label="Answers">
      match question.scale {
        :choices(labels) => for i, label in labels key i {
          <li class="badge">
            {label}
            if own_question is some(written) { " " <b>"{written.choices[i].percent}%"</b> }
          </li>
        }
        :number(highest, unit) => <li class="badge">"0 to {highest} {unit}"</li>
        :written => <li class="badge">"Written answer"</li>
      }
    </ul>
    <label class="already-known">
      <input type="checkbox" checked={question.is_known} on.change={desk.set_known(at, checked)}/>
      "Already known"
    </label>
    match desk.verdicts[at] {
      :blocked(found) => for i, clash in found key i { <ClashDiagram clash={clash}/> }
      :open(example) => if desk.survey.reach(at) == 0 { <TooRare at={at} example={example}/> }
    }
    <div class="halves">
      <Funnel at={at}/>
      <Costs at={at}/>
    </div>
    <Narrowing at={at} form={edit @form} lead_in={@lead_in}/>
    <footer>
      <ConditionButtons form={edit @form} lead_in={@lead_in}/>
      if own_question is some(written) { <OwnActions question={written}/> }
      if desk.picks.has(at) {
        <button
          on.click={
            desk.unpick(at)
            attention.inspect(none)
          }
        >
          "Remove from my picks"
        </button>
      } else {
        <button
          class="primary"
          on.click={
            desk.pick(at, only_if: filled_in())
            attention.inspect(none)
          }
        >
          if desk.questionnaire.has(at) { "Keep as a pick" } else { "Add to tray" }
        </button>
      }
    </footer>
  </dialog.Dialog>
}

// The buttons for a question that the designer wrote.
view OwnActions(question: OwnQuestion) {
  var is_refused = false

  fn delete() {
    desk.delete(question.id) catch _ { @is_refused = true }
  }

  if @is_refused {
    <Breaks
      filters={desk.filters_about(question.id)}
      why="It can’t be deleted, since these conditions would lose their lead-in:"
    />
  }
  <div class="own-actions">
    <button on.click={attention.write(:editing(question))}>
      <Icon name={icons.pencil}/>"Edit"
    </button>
    <button on.click={delete()}><Icon name={icons.trash_2}/>"Delete"</button>
  </div>
}

view TooRare(at: Size, example: List<Size>) {
  said = routing.pull_in(desk.bank, [at])
    .filter(step => step != at)
    .map(step => "{desk.title(step)} “{words.answer(desk.bank.questions[step], example[step])}”")

  <p class="rare">
    "Nobody in this sample gets here, but someone could, by answering {words.list(said, "and")}."
  </p>
}

view Funnel(at: Size) {
  everyone = desk.survey.respondents.size

  <section>
    <h3>"Who’s left after each condition"</h3>
    <ol class="funnel">
      <li>
        <span>"Everyone in the sample"</span>
        <b>"{everyone}"</b>
        <Bar whole={everyone} wanted={everyone}/>
      </li>
      for i, stage in funnel.stages(desk.survey, at) key i {
        is_blamed =
          desk.verdicts[at] is :blocked(found) and found.any(it => it.gates.has(stage.gate))
        <li class.blamed={is_blamed}>
          <span>
            {words.condition(desk.bank, stage.gate.condition)}
            <small>"a condition on {desk.title(stage.gate.question)}"</small>
          </span>
          <b>"{stage.left}"</b>
          <Bar whole={everyone} wanted={stage.left}/>
        </li>
      }
    </ol>
  </section>
}

// For a question that's in the tray, this is what it takes with all its lead-ins. For any other,
// it's what it would add.
view Costs(at: Size) {
  is_in_tray = desk.questionnaire.has(at)
  way = routing.pull_in(desk.bank, [at])
  alone = desk.survey.total_seconds([at])
  total = if is_in_tray { alone } else { desk.survey.added_seconds(desk.picks, at) }

  <section>
    <h3>
      if is_in_tray { "What it takes" } else { "What it adds" }
    </h3>
    <ol class="costs">
      for step in way {
        question = desk.bank.questions[step]
        seconds = desk.survey.question_seconds(step)
        is_paid = not is_in_tray and desk.questionnaire.has(step)
        <li>
          <span>
            {desk.title(step)}
            <small>
              {desk.survey.reach(step).with_noun("person", "people")}
              if question.is_known { ", from records" } else { " × {question.seconds} s" }
            </small>
          </span>
          if is_paid {
            <em>"in tray"</em>
            <Bar whole={alone} wanted={0} paid={seconds}/>
          } else {
            <b>{desk.minutes(seconds)}</b>
            if step == at {
              <Bar whole={alone} wanted={seconds}/>
            } else {
              <Bar whole={alone} wanted={0} lead_ins={seconds}/>
            }
          }
        </li>
      }
    </ol>
    <p class="sum">
      "{total.with_commas()} s over {sample.household_count} households is "
      <b>"{desk.minutes(total)} min"</b>
      " each."
    </p>
  </section>
}
