// One household's interview: what each member is asked, what they say, and what they skip.
import icons { Icon }
import widgets/dialog
import ../attention
import ../data/sample
import ../desk
import ../keys
import ../rules/clashes
import ../rules/survey { Respondent }
import ../rules/words

pub view Visit(home: Size) {
  live person_seconds = desk.survey.seconds_by_person(desk.picks)

  fn walk(doors: Int) {
    attention.visit(Size((home + doors).floor_mod(sample.household_count)))
  }

  <dialog.Dialog
    class="visit"
    aria-label="Interview"
    on.close={attention.visit(none)}
    on.keydown={keys.press(event)}
    on.keydown.left={walk(-1)}
    on.keydown.right={walk(1)}
  >
    <header>
      <hgroup>
        <h2>"{home + 1} Sample Street"</h2>
        <p>
          if desk.picks.is_empty() {
            "Add a question to your tray, and you can sit in on their interview."
          } else {
            "Your tray takes {words.duration(desk.home_seconds[home])} here."
          }
        </p>
      </hgroup>
      <button class="ghost icon" aria-label="Previous house" on.click={walk(-1)}>
        <Icon name={icons.chevron_left}/>
      </button>
      <button class="ghost icon" aria-label="Next house" autofocus on.click={walk(1)}>
        <Icon name={icons.chevron_right}/>
      </button>
      <button class="ghost icon" aria-label="Close" on.click={attention.visit(none)}>
        <Icon name={icons.x}/>
      </button>
    </header>
    <div class="members">
      for i in desk.members_of(home) {
        respondent = desk.survey.respondents[i]
        <section>
          <h3>
            <span class="name">"{respondent.person.name}, {desk.age_of(i)}"</span>
            <span class="length">{words.duration(@person_seconds[i])}</span>
          </h3>
          <ol>
            for at in desk.questionnaire { <Exchange respondent={respondent} at={at}/> }
          </ol>
        </section>
      }
    </div>
  </dialog.Dialog>
}

view Exchange(respondent: Respondent, at: Size) {
  answers = respondent.person.answers
  question = desk.bank.questions[at]

  if clashes.first_closed_gate(desk.bank, at, answers) is some(gate) {
    lead_in = desk.bank.questions[gate.condition.lead_in]
    <li class="skipped">
      <del>{question.title}</del>
      <small>
        "Skipped · {lead_in.title}: {words.answer(lead_in, answers[gate.condition.lead_in])}"
      </small>
    </li>
  } else if question.is_known {
    <li class="copied">
      <small>{question.title}</small>
      <span>
        <span class="said">{words.answer(question, answers[at])}</span>
        " "
        <small class="source">"from records"</small>
      </span>
    </li>
  } else {
    <li class={if desk.picks.has(at) { "heard picked" } else { "heard" }}>
      <small>{question.title}</small>
      <span class="said">{words.answer(question, answers[at])}</span>
      <small class="took">"{question.seconds} s"</small>
    </li>
  }
}
