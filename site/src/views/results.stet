// The ranked table of questions that could be added.
import icons { Icon }
import extra/data_table { Query }
import ../attention
import ../desk
import ../rules/ranking { Quote }
import ../rules/routing
import ../rules/search
import ./bars { Bar }
import ./clash { ClashNotes }
import ./labels { Badges, DesignersConditions }

// The bars share one scale, which stays put as the results change.
live longest_alone = desk.bank.places().map(at => desk.survey.total_seconds([at])).max() else 0

pub view Results(quotes: List<Quote>, typed: Str) {
  // The rows come ranked, so the table neither sorts them nor cuts them into pages.
  live columns = [
    data_table.column("wording", "Question and its lead-ins", cell_class: "wrap", has_data: false),
    data_table.column("time", "Adds per household", has_data: false),
    data_table.column("people", "People asked", has_data: false),
    data_table.actions_column("Add", width: 84),
  ]
  live table = data_table.table(quotes, quote => desk.code_of(quote.question), @columns, Query {
    page_size: desk.bank.size(),
  })

  <data_table.Table table={@table} label="Results" class="results">
    view row(index, row) {
      <ResultRow table={@table} index={index} row={row} typed={typed}/>
    }
  </data_table.Table>
}

view ResultRow(
  table: data_table.table<Quote>,
  index: Size,
  row: data_table.Row<Quote>,
  typed: Str,
) {
  live spot = attention.spot(desk.code_of(row.record.question))

  <data_table.TableRow
    table={table}
    index={index}
    row={row}
    on.pointerenter={@spot.enter()}
    on.pointerleave={@spot.leave()}
    on.focusin={@spot.enter()}
    on.focusout={@spot.leave()}
  >
    view cell(quote, field) { <Cell quote={quote} field={field} typed={typed}/> }
  </data_table.TableRow>
}

view Cell(quote: Quote, field: Text, typed: Str) {
  match field {
    "wording" => <QuestionCell at={quote.question} typed={typed}/>
    "time" => <TimeCell quote={quote}/>
    "people" => <ReachCell quote={quote}/>
    else => <AddButton at={quote.question}/>
  }
}

view QuestionCell(at: Size, typed: Str) {
  question = desk.bank.questions[at]
  matched = search.matched_choices(question, typed)

  <div class="question">
    <div class="labelled">
      <button class="plain wording" on.click={attention.inspect(at)}>{question.wording}</button>
      <Badges at={at}/>
    </div>
    if not matched.is_empty() {
      <p class="matched">
        "Among its choices:"
        for label in matched { <span class="badge">{label}</span> }
      </p>
    }
    <ol class="way" aria-label="Lead-ins">
      for step in routing.pull_in(desk.bank, [at]) {
        is_paid = desk.questionnaire.has(step)
        <li class={if step == at { "wanted" } else if is_paid { "paid" } else { "lead-in" }}>
          if is_paid { <Icon name={icons.check}/> }
          {desk.bank.questions[step].title}
        </li>
      }
    </ol>
    <DesignersConditions at={at}/>
    <ClashNotes at={at}/>
  </div>
}

view TimeCell(quote: Quote) {
  itself = desk.survey.question_seconds(quote.question)
  alone = desk.survey.total_seconds([quote.question])

  <div class="figure">
    <span><b class="added">"+{desk.minutes(quote.added_seconds)}"</b>" min"</span>
    <Bar
      whole={@longest_alone}
      wanted={itself}
      lead_ins={quote.added_seconds - itself}
      paid={alone - quote.added_seconds}
    />
    <small>
      if desk.total_seconds + quote.added_seconds > desk.budget_seconds
          and quote.added_seconds > 0 {
        <span class="danger">"over budget"</span>
      } else if alone > quote.added_seconds {
        "down from {desk.minutes(alone)}"
      } else if quote.added_seconds > itself {
        "{desk.minutes(quote.added_seconds - itself)} is lead-ins"
      } else if desk.bank.questions[quote.question].conditions.is_empty() {
        "no lead-ins"
      } else {
        "lead-ins take no time"
      }
    </small>
  </div>
}

view ReachCell(quote: Quote) {
  everyone = desk.survey.respondents.size

  <div class="figure">
    <span>
      <b class="reach">"{quote.reach}"</b>
      if desk.bank.questions[quote.question].is_known { " from records" } else { " of {everyone}" }
    </span>
    <Bar whole={everyone} wanted={quote.reach}/>
    <small>
      if quote.milliseconds_per_answer() is some(each_answer) {
        "{(F64(each_answer) / 1000.0).to_fixed(0)} s per answer"
      } else if desk.verdicts[quote.question] is :open(_) {
        "none in this sample"
      } else {
        "never anyone"
      }
    </small>
  </div>
}

view AddButton(at: Size) {
  <button class="small" aria-label="Add {desk.title(at)}" on.click={desk.pick(at)}>
    <Icon name={icons.plus}/>"Add"
  </button>
}
