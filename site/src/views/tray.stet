// The questionnaire so far: the picks with their lead-ins, in the order that they're asked.
import browser
import icons { Icon }
import widgets/dialog
import ../attention
import ../desk
import ../history
import ../keys
import ../rules/script
import ./clash { ClashNotes }
import ./labels { Badges, DesignersConditions }
import ./total { Total }

// The tray stands beside the results if there's room, and otherwise opens from a bar at the bottom.
pub view TrayDock() {
  var is_open = false

  <aside class="beside" aria-label="Tray"><Tray/></aside>
  <button class="primary dock" aria-label="Open the tray" on.click={@is_open = true}>
    <span>"Your tray: {desk.questionnaire.size.with_noun("question", "questions")}"</span>
    <b>"{desk.minutes(desk.total_seconds)} of {desk.budget_minutes} min"</b>
    <Icon name={icons.chevron_up}/>
  </button>
  if @is_open {
    <dialog.Sheet
      side={:bottom}
      class="drawer"
      aria-label="Tray"
      on.close={@is_open = false}
      on.keydown={keys.press(event)}
    >
      <Tray/>
      <button class="back" on.click={@is_open = false}>"Back to the results"</button>
    </dialog.Sheet>
  }
}

view Tray() {
  <div class="tray" tabindex="-1">
    <header>
      <h2>"Your tray"</h2>
      <button
        class="ghost icon"
        aria-label="Undo"
        data-tip="Undo"
        disabled={not history.can_undo}
        on.click={history.undo_step()}
      >
        <Icon name={icons.undo_2}/>
      </button>
      <button
        class="ghost icon"
        aria-label="Redo"
        data-tip="Redo"
        disabled={not history.can_redo}
        on.click={history.redo_step()}
      >
        <Icon name={icons.redo_2}/>
      </button>
      <button class="ghost small" disabled={not desk.can_start_over} on.click={desk.start_over()}>
        "Start over"
      </button>
    </header>
    <Total/>
    if desk.picks.is_empty() {
      <div class="invitation">
        <p class="wording">"You can’t ask about the commute until you know there’s a job."</p>
        <p>
          "Add a question, and the lead-ins that it needs come with it. Anything else that needs them is then cheaper, and the results are ranked again."
        </p>
        <p>"Press a question’s wording to see who gets to it, or to ask it of fewer people."</p>
        <button on.click={desk.pick_example()}>"Try a commuting study"</button>
      </div>
    } else {
      <ol class="lines" aria-label="Questionnaire">
        for at in desk.questionnaire key desk.code_of(at) { <Line at={at}/> }
      </ol>
      <button class="primary" on.click={download()}>
        <Icon name={icons.download}/>"Download the questionnaire"
      </button>
    }
  </div>
}

fn download() {
  heading = "QUESTIONNAIRE\nIt takes {desk.minutes(desk.total_seconds)} min for the average sample household."
  questions = script.write(desk.bank, desk.merged, desk.picks)
  Files.download(File(["{heading}\n{questions}"], "questionnaire.txt"))
}

view Line(at: Size) {
  live spot = attention.spot(desk.code_of(at))
  live is_picked = desk.picks.has(at)
  live served = desk.served_by(at).map(desk.title)
  live title = desk.title(at)
  live freed = desk.total_seconds - desk.survey.total_seconds(desk.picks.filter(pick => pick != at))

  <li
    class={if @is_picked { "picked" } else { "pulled-in" }}
    on.pointerenter={@spot.enter()}
    on.pointerleave={@spot.leave()}
    on.focusin={@spot.enter()}
    on.focusout={@spot.leave()}
  >
    <div class="about">
      <div class="labelled">
        <button class="plain title" on.click={attention.inspect(at)}>{@title}</button>
        <Badges at={at}/>
      </div>
      <small>
        if desk.bank.questions[at].is_known { "Known for " } else { "Asked of " }
        "{desk.survey.reach(at)}"
        if @served.size == 1 { " · leads to {@served[0]}" }
        if @served.size > 1 { " · shared by {@served.size} picks" }
      </small>
      <DesignersConditions at={at}/>
      <ClashNotes at={at}/>
    </div>
    <span class="cost">{desk.minutes(desk.survey.question_seconds(at))}</span>
    if @is_picked {
      <button
        class="ghost icon small"
        aria-label="Remove {@title}"
        data-tip="Remove it, and free {desk.minutes(@freed)} min"
        on.click={desk.unpick(at)}
      >
        <Icon name={icons.x}/>
      </button>
    } else {
      <button
        class="ghost icon small"
        aria-label="Keep {@title}"
        data-tip="Keep it, even if nothing else needs it"
        on.click={desk.pick(at)}
      >
        <Icon name={icons.pin}/>
      </button>
    }
  </li>
}
