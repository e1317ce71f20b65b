// The sample, drawn as a street of houses. Its people light up to show who would be asked what.
import ../attention
import ../data/sample
import ../desk
import ../rules/routing
import ../rules/survey { Outcome }
import ../rules/words

const terrace_size = 34

live wanted: List<Size> = if attention.spotlight is some(at) { [at] } else { desk.picks }

// For a result, only the lead-ins that it would bring in are counted.
live lead_ins = match attention.spotlight {
  none => desk.questionnaire
  some(at) if desk.questionnaire.has(at) => routing.pull_in(desk.bank, [at])
  some(at) => desk.survey.brought_in(desk.picks, at)
}

live outcomes = desk.survey.respondents.map(it => it.outcome(desk.bank, @wanted, @lead_ins))

pub view Street() {
  <section class="street" aria-label="Sample households">
    <Caption/>
    <div class="houses" class.idle={@wanted.is_empty()}>
      for first in 0..sample.household_count by terrace_size {
        <div class="terrace">
          for home in first..min(first + terrace_size, sample.household_count) {
            <House home={Size(home)}/>
          }
        </div>
      }
    </div>
  </section>
}

view Caption() {
  live is_candidate = attention.spotlight is some(at) and not desk.questionnaire.has(at)
  live more = if @is_candidate and not desk.picks.is_empty() { " new" } else { "" }

  <p class="caption">
    if @wanted.is_empty() {
      <strong>"Sample Street"</strong>
      <span>
        "{desk.survey.respondents.size} people in {sample.household_count} made-up households."
      </span>
      <span class="hint">"Point at a question to see who’d be asked, or knock on a door."</span>
    } else {
      <strong>
        if attention.spotlight is some(at) { {desk.title(at)} } else { "Your tray" }
      </strong>
      <span class="key wanted">
        "{count(:asked)} asked {if attention.spotlight is none { "a pick" } else { "it" }}"
      </span>
      <span class="key lead-in">"{count(:screened_out)} asked only{@more} lead-ins"</span>
      <span class="key">"{count(:left_alone)} asked nothing{@more}"</span>
    }
  </p>
}

fn count(outcome: Outcome) -> Size { @outcomes.count(it => it == outcome) }

// A hundred stops would bury the search for someone who's tabbing, so the keyboard's way in is the
// tray's link to the longest interview.
view House(home: Size) {
  <button
    class="plain house roof-{home * 7 % 11 % 3}"
    tabindex="-1"
    aria-label="Visit number {home + 1}"
    data-tip={
      if desk.picks.is_empty() {
        "No. {home + 1}"
      } else {
        "No. {home + 1} takes {words.duration(desk.home_seconds[home])}"
      }
    }
    on.click={attention.visit(home)}
  >
    for i in desk.members_of(home) {
      <i class="person {@outcomes[i].name}" class.child={desk.age_of(i) < 16}></i>
    }
  </button>
}
