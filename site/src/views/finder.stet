// The search box, the topics and the order, above the results that they choose.
import icons { Icon }
import ../attention
import ../desk
import ../rules/ranking { Order }
import ../rules/search
import ./results { Results }

pub view Finder() {
  var typed = ""
  var topic: Text? = none
  var order = Order.least_time
  var shows_only_clashes = false
  live matches = search.find(desk.bank, @typed, @topic)
  live clashing = @matches.filter(at => desk.verdicts[at] is :blocked(_))
  live found = if @shows_only_clashes { @clashing } else { @matches }
  live quotes = ranking.rank(desk.survey, desk.picks, @found, @order)

  <section class="finder" aria-label="Question bank" tabindex="-1">
    <div class="controls">
      <input
        id="search"
        class="search"
        type="search"
        aria-label="Search the bank"
        placeholder="Search, such as commuting, rent or children"
        value={edit @typed}
      />
      <div class="segmented" role="group" aria-label="Sort by">
        for choice in Order.all {
          <button aria-pressed={choice == @order} on.click={@order = choice}>{choice.label}</button>
        }
      </div>
      <button on.click={attention.write(:new)}>
        <Icon name={icons.pencil}/>"Write a question"
      </button>
    </div>
    <div class="topics" role="group" aria-label="Topic">
      <button aria-pressed={@topic is none} on.click={@topic = none}>"All topics"</button>
      for name in search.topics(desk.bank) {
        <button aria-pressed={@topic == name} on.click={@topic = name}>{name}</button>
      }
    </div>
    <div class="summary">
      <p class="tally" role="status">
        "{@quotes.size.with_noun("question", "questions")} to choose from"
        if @found.size > @quotes.size { ", and {@found.size - @quotes.size} already in your tray" }
      </p>
      if @shows_only_clashes or not @clashing.is_empty() {
        <label>
          <input type="checkbox" checked={edit @shows_only_clashes}/>
          "Only those that nobody could reach"
        </label>
      }
    </div>
    if @found.is_empty() {
      <div class="empty">
        <p>"No question matches that. Try fewer words, or another topic."</p>
        <button on.click={(@typed, @topic, @shows_only_clashes) = ("", none, false)}>
          "Show the whole bank"
        </button>
      </div>
    } else if @quotes.is_empty() {
      <div class="empty"><p>"Every question that matches is already in your tray."</p></div>
    } else {
      // The key makes a new search start from the top of its results.
      <Results
        key={"{@typed}/{@topic else ""}/{@order.name}/{@shows_only_clashes}"}
        quotes={@quotes}
        typed={@typed}
      />
    }
  </section>
}
