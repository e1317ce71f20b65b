// The time that the tray takes, set against the budget.
import ../attention
import ../desk
import ../rules/words
import ./bars { Bar, percent }

pub view Total() {
  live on_picks = desk.picks.sum(at => desk.survey.question_seconds(at))
  live on_lead_ins = desk.total_seconds - @on_picks
  live saved = desk.picks.sum(at => desk.survey.total_seconds([at])) - desk.total_seconds
  live left = desk.budget_seconds - desk.total_seconds
  live scale = max(desk.total_seconds, desk.budget_seconds)

  <div class="total">
    <p class="headline" role="status">
      <b>{desk.minutes(desk.total_seconds)}</b>" min for the average household"
    </p>
    if desk.questionnaire.any(at => desk.bank.questions[at].is_untested()) {
      <p class="on-untested">
        "Your untested questions take {desk.minutes(desk.survey.untested_seconds(desk.picks))} min of that."
      </p>
    }
    <div class="meter" aria-hidden="true">
      <Bar whole={@scale} wanted={@on_picks} lead_ins={@on_lead_ins}/>
      if @left < 0 {
        <i class="overrun" style.width="{percent(-@left, @scale)}%"></i>
      }
    </div>
    <p class="split-up">
      <span class="key wanted">"Picks {desk.minutes(@on_picks)}"</span>
      <span class="key lead-in">"Lead-ins {desk.minutes(@on_lead_ins)}"</span>
      <span class="left" class.danger={@left < 0}>
        if @left < 0 { "{desk.minutes(-@left)} over" } else { "{desk.minutes(@left)} left" }
      </span>
    </p>
    <div class="budget">
      <span>"Budget"</span>
      <input
        aria-label="Budget"
        type="range"
        min="1"
        max="20"
        value={desk.budget_minutes}
        on.input={desk.set_budget(value)}
      />
      <span>"{desk.budget_minutes} min"</span>
    </div>
    if not desk.picks.is_empty() { <Longest/> }
    if @saved > 0 {
      <p class="saving">"Asking shared lead-ins only once saves {desk.minutes(@saved)} min."</p>
    }
  </div>
}

// An average hides the big households, so this says how bad it gets.
view Longest() {
  longest = desk.home_seconds.max() else return
  home = desk.home_seconds.find(longest) else return
  over = desk.home_seconds.count(seconds => seconds > desk.budget_minutes * 60)

  <p class="longest">
    if over > 0 {
      "{over.with_noun("household goes", "households go")} over budget. "
    }
    "The longest takes {words.duration(longest)}, at "
    <button class="link" on.click={attention.visit(home)}>"No. {home + 1}"</button>
    "."
  </p>
}
