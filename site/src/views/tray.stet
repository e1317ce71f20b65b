// The questionnaire so far: the picks with their lead-ins, and the time that they take.
import browser
import icons { Icon }
import widgets/dialog
import ../attention
import ../desk
import ../rules/script
import ../rules/words
import ./bars { Bar, percent }
import ./clash { ClashNotes }
import ./narrowing { OwnConditions }

// The tray stands beside the results if there's room, and otherwise opens from a bar at the bottom.
pub view TrayDock() {
  var is_open = false

  <aside class="beside" aria-label="Tray"><Tray/></aside>
  <button class="primary dock" aria-label="Open the tray" on.click={@is_open = true}>
    <span>"Your tray: {desk.questionnaire.size.with_noun("question", "questions")}"</span>
    <b>"{desk.minutes(desk.total_seconds)} of {desk.budget_minutes} min"</b>
    <Icon name={icons.chevron_up}/>
  </button>
  if @is_open {
    <dialog.Sheet side={:bottom} class="drawer" aria-label="Tray" on.close={@is_open = false}>
      <Tray/>
      <button class="back" on.click={@is_open = false}>"Back to the results"</button>
    </dialog.Sheet>
  }
}

view Tray() {
  <div class="tray" tabindex="-1">
    <header>
      <h2>"Your tray"</h2>
      <button
        class="ghost icon"
        aria-label="Undo"
        data-tip="Undo"
        disabled={not desk.history.can_undo()}
        on.click={desk.undo_step()}
      >
        <Icon name={icons.undo_2}/>
      </button>
      <button
        class="ghost icon"
        aria-label="Redo"
        data-tip="Redo"
        disabled={not desk.history.can_redo()}
        on.click={desk.redo_step()}
      >
        <Icon name={icons.redo_2}/>
      </button>
      <button class="ghost small" disabled={desk.is_untouched} on.click={desk.start_over()}>
        "Start over"
      </button>
    </header>
    <Total/>
    if desk.picks.is_empty() {
      <div class="invitation">
        <p class="wording">"You can’t ask about the commute until you know there’s a job."</p>
        <p>
          "Add a question, and the lead-ins that it needs come with it. Anything else that needs them is then cheaper, and the results are ranked again."
        </p>
        <p>"Press a question’s wording to see who gets to it, or to ask it of fewer people."</p>
        <button on.click={desk.pick_example()}>"Try a commuting study"</button>
      </div>
    } else {
      <ol class="lines" aria-label="Questionnaire">
        for at in desk.questionnaire { <Line at={at}/> }
      </ol>
      <button class="primary" on.click={download()}>
        <Icon name={icons.download}/>"Download the questionnaire"
      </button>
    }
  </div>
}

fn download() {
  heading = "QUESTIONNAIRE\nIt takes {desk.minutes(desk.total_seconds)} min for the average sample household."
  Files.download(File(["{heading}\n{script.write(desk.bank, desk.picks)}"], "questionnaire.txt"))
}

view Total() {
  live on_picks = desk.picks.sum(at => desk.survey.own_seconds(at))
  live on_lead_ins = desk.total_seconds - @on_picks
  live saved = desk.picks.sum(at => desk.survey.total_seconds([at])) - desk.total_seconds
  live left = desk.budget_seconds - desk.total_seconds
  live scale = max(desk.total_seconds, desk.budget_seconds)

  <div class="total">
    <p class="headline" role="status">
      <b>{desk.minutes(desk.total_seconds)}</b>" min for the average household"
    </p>
    <div class="meter" aria-hidden="true">
      <Bar whole={@scale} own={@on_picks} lead_ins={@on_lead_ins}/>
      if @left < 0 {
        <i class="overrun" style.width="{percent(-@left, @scale)}%"></i>
      }
    </div>
    <p class="split-up">
      <span class="key own">"Picks {desk.minutes(@on_picks)}"</span>
      <span class="key lead-in">"Lead-ins {desk.minutes(@on_lead_ins)}"</span>
      <span class="left" class.danger={@left < 0}>
        if @left < 0 { "{desk.minutes(-@left)} over" } else { "{desk.minutes(@left)} left" }
      </span>
    </p>
    <div class="budget">
      <span>"Budget"</span>
      <input
        aria-label="Budget"
        type="range"
        min="1"
        max="20"
        value={desk.budget_minutes}
        on.input={desk.set_budget(value)}
      />
      <span>"{desk.budget_minutes} min"</span>
    </div>
    if not desk.picks.is_empty() { <Longest/> }
    if @saved > 0 {
      <p class="saving">"Asking shared lead-ins only once saves {desk.minutes(@saved)} min."</p>
    }
  </div>
}

// An average hides the big households, so this says how bad it gets.
view Longest() {
  longest = desk.home_seconds.max() else return
  home = desk.home_seconds.find(longest) else return
  over = desk.home_seconds.count(seconds => seconds > desk.budget_minutes * 60)

  <p class="longest">
    if over > 0 {
      "{over.with_noun("household goes", "households go")} over budget. "
    }
    "The longest takes {words.duration(longest)}, at "
    <button class="link" on.click={attention.visit(home)}>"No. {home + 1}"</button>
    "."
  </p>
}

view Line(at: Size) {
  live is_picked = desk.picks.has(at)
  live served = desk.served_by(at).map(desk.title)
  live title = desk.title(at)
  live freed = desk.total_seconds - desk.survey.total_seconds(desk.picks.filter(pick => pick != at))

  <li
    class={if @is_picked { "picked" } else { "pulled-in" }}
    on.pointerenter={attention.shine_on(at)}
    on.pointerleave={attention.shine_on(none)}
    on.focusin={attention.shine_on(at)}
    on.focusout={attention.shine_on(none)}
  >
    <div class="about">
      <button class="plain title" on.click={attention.inspect(at)}>{@title}</button>
      <small>
        "Asked of {desk.survey.reach(at)}"
        if @served.size == 1 { " · leads to {@served[0]}" }
        if @served.size > 1 { " · shared by {@served.size} picks" }
      </small>
      <OwnConditions at={at}/>
      <ClashNotes at={at}/>
    </div>
    <span class="cost">{desk.minutes(desk.survey.own_seconds(at))}</span>
    if @is_picked {
      <button
        class="ghost icon small"
        aria-label="Remove {@title}"
        data-tip="Remove it, and free {desk.minutes(@freed)} min"
        on.click={desk.unpick(at)}
      >
        <Icon name={icons.x}/>
      </button>
    } else {
      <button
        class="ghost icon small"
        aria-label="Keep {@title}"
        data-tip="Keep it, even if nothing else needs it"
        on.click={desk.pick(at)}
      >
        <Icon name={icons.pin}/>
      </button>
    }
  </li>
}
