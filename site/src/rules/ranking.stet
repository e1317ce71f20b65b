// Prices the questions that a search found, and puts them in order.
import fields
import ./routing { is_needed, passes_all }
import ./survey { Survey }

pub table Order | label: Str {
  least_time    | "Least time"
  most_people   | "Most people"
  best_value    | "Time per answer"
}

// What picking a question would add to the whole sample's interviews, and how many answers it would
// bring, whether they're asked for or known.
pub data Quote { question: Size, added_seconds: Int, reach: Size }
pub Quote is fields.Fields

// The added time for each answer that it brings back.
pub fn Quote.milliseconds_per_answer(self) -> Int? {
  if @reach == 0 { none } else { @added_seconds * 1000 / @reach }
}

spec fn is_true_quote(survey: Survey, picks: [Size], quote: Quote) -> Bool {
  quote.added_seconds == survey.time(picks + [quote.question]) - survey.time(picks)
    and quote.reach
      == survey.respondents.count(it => passes_all(survey.bank, it.person.answers, quote.question))
}

pub fn quote(survey: Survey, picks: [Size], question: Size) -> Quote {
  require question < survey.bank.size()
  claim result.question == question and is_true_quote(survey, picks, result)

  Quote {
    question,
    added_seconds: survey.added_seconds(picks, question),
    reach: survey.reach(question),
  }
}

spec fn may_precede(order: Order, first: Quote, second: Quote) -> Bool {
  // A question that nobody reaches may be cheap, but it's never a better buy than one that brings
  // answers.
  if (first.reach == 0) != (second.reach == 0) { return second.reach == 0 }
  match order {
    :least_time => first.added_seconds < second.added_seconds
      or (first.added_seconds == second.added_seconds and first.reach >= second.reach)
    :most_people => first.reach > second.reach
      or (first.reach == second.reach and first.added_seconds <= second.added_seconds)
    :best_value => first.reach == 0
      or first.added_seconds * 1000 / first.reach <= second.added_seconds * 1000 / second.reach
  }
}

// Returns a quote for each question that was found and isn't in the questionnaire yet.
pub fn rank(survey: Survey, picks: [Size], found: [Size], order: Order) -> List<Quote> {
  claim is_permutation(
    result.map(it => it.question),
    found.filter(at => not is_needed(survey.bank, picks, at)),
  )
  claim every it in result { is_true_quote(survey, picks, it) }
  claim every i in 1..result.size { may_precede(order, result[i - 1], result[i]) }

  already_in = routing.pull_in(survey.bank, picks)
  var quotes = found.filter(at => not already_in.has(at)).map(at => quote(survey, picks, at))
  quotes.sort_by(it => sort_key(order, it))
  quotes
}

fn sort_key(order: Order, quote: Quote) -> (Bool, Int, Int) {
  is_unreached = quote.reach == 0
  match order {
    :least_time => (is_unreached, quote.added_seconds, -Int(quote.reach))
    :most_people => (is_unreached, -Int(quote.reach), quote.added_seconds)
    :best_value => (is_unreached, quote.milliseconds_per_answer() else 0, -Int(quote.reach))
  }
}
