// Puts times and conditions into words.
import ./bank { Bank, Condition, Question }
import ./clashes { Clash }
import ./filter { Filter }
import ./own

// Shows a time for the whole sample as the minutes for an average household. Some time is never
// shown as none.
pub fn minutes(seconds: Int, households: Int) -> Text {
  hundredths = hundredths_each(seconds, households)
  if hundredths == 0 and seconds > 0 { return "<0.01" }
  "{hundredths / 100}.{(hundredths % 100).zero_pad(2)}"
}

// Rounds to the nearest hundredth of a minute for each household.
fn hundredths_each(seconds: Int, households: Int) -> Int {
  claim if seconds >= 0 and households > 0 {
    (result * 60 * households - seconds * 100).abs() <= 30 * households
  }

  (seconds * 100 + households * 30) / (households * 60)
}

pub fn duration(seconds: Int) -> Text {
  if seconds < 60 { return "{seconds} s" }
  if seconds % 60 == 0 { "{seconds / 60} min" } else { "{seconds / 60} min {seconds % 60} s" }
}

pub fn answer(question: Question, given: Size) -> Text {
  match question.scale {
    :choices(labels) => labels[given]
    :number(_, unit) => "{given} {if given == 1 { unit.strip_suffix("s") else unit } else { unit }}"
    :written => "(written answer)"
  }
}

// Gives "Age: 16 years or more".
pub fn condition(bank: Bank, rule: Condition) -> Text {
  lead_in = bank.questions[rule.lead_in]
  "{lead_in.title}: {answers(lead_in, rule.answers)}"
}

pub fn answers(question: Question, accepted: [Size]) -> Text {
  low = accepted.min() else return "no answer at all"
  high = accepted.max() else low
  if question.scale is not :number(highest, _) or not is_range(accepted) {
    return either(accepted.map(given => answer(question, given)), question.labels())
  }

  if low == 0 and high == highest { return "any answer" }
  if high == highest { return "{answer(question, low)} or more" }
  if low == 0 { "up to {answer(question, high)}" } else { "{low} to {answer(question, high)}" }
}

// Gives "A, B or C", so that it can't be taken for any other list of those that are offered.
fn either(chosen: [Text], offered: [Text]) -> Text {
  if needs_quotes(offered) { list(chosen.map(it => "‘{it}’"), "or") } else { list(chosen, "or") }
}

// With the choices Tea, Coffee and "Tea or Coffee", a plain list could be read in two ways.
fn needs_quotes(labels: [Text]) -> Bool {
  labels.any(longer => labels.any(label => {
    rest = longer.strip_prefix(label) else return false
    "{rest} ".starts_with(" or ") or "{rest} ".starts_with(", ")
  }))
}

fn is_range(numbers: [Size]) -> Bool {
  (some(low), some(high)) = (numbers.min(), numbers.max()) else return false
  low < high and Set.of(numbers).size == high - low + 1
}

// Gives a question's title, or its code if the bank no longer has it.
pub fn name(bank: Bank, code: Str) -> Text {
  if bank.find(code) is some(at) { return bank.questions[at].title }
  if code.starts_with(own.code_prefix) { "a deleted question of yours" } else { code }
}

// Gives "“Age: 30 to 45 years” (on Hours)".
fn placed_condition(bank: Bank, at: Size, rule: Condition) -> Text {
  "“{condition(bank, rule)}” (on {bank.questions[at].title})"
}

// A filter that fits the bank is worded as in the tray. Any other is worded from what was saved,
// and told apart from the rest that are `listed` with it.
pub fn saved_condition(bank: Bank, filter: Filter, listed: [Filter]) -> Text {
  if filter.place_in(bank) is some((at, rule)) { return placed_condition(bank, at, rule) }

  (lead_in, question) = (name(bank, filter.lead_in), name(bank, filter.question))
  numbers = filter.answers.sorted()
  chosen = match filter.meaning {
    :labels(labels) => either(labels, labels_of(bank, filter.lead_in, listed))
    :numbers if is_range(numbers) => "{numbers[0]} to {numbers[numbers.size - 1]}"
    :numbers => list(numbers.map(number => "{number}"), "or")
    :places => return "about {lead_in} (on {question})"
  }

  "“{lead_in}: {chosen}” (on {question})"
}

// The labels that a lead-in has, and those that these filters show it to have had.
fn labels_of(bank: Bank, lead_in: Str, filters: [Filter]) -> List<Text> {
  var found = List<Text>()
  if bank.find(lead_in) is some(at) { found.extend(bank.questions[at].labels()) }
  for filter in filters {
    if filter.lead_in == lead_in and filter.meaning is :labels(labels) {
      for label in labels { found.push_unique(label) }
    }
  }

  found
}

// Gives "A, B and C".
pub fn list(items: [Text], joiner: Str) -> Text {
  last = items.last() else return ""
  if items.size == 1 { last } else { "{items[..items.size - 1].join(", ")} {joiner} {last}" }
}

// Gives "Age would have to be 16 years or more (for Job) and 5 to 15 years (for School).", and then
// any conditions of the designer's that pull the clash in.
pub fn clash(bank: Bank, found: Clash) -> Text {
  lead_in = bank.questions[found.lead_in]
  demands = found.gates.map(
    gate => "“{answers(lead_in, gate.condition.answers)}” (for {bank.questions[gate.question].title})"
  )
  sentence = "{lead_in.title} would have to be {list(demands, "and")}."
  causes = found.pulled_in_by.map(gate => placed_condition(bank, gate.question, gate.condition))
  if causes.is_empty() { return sentence }
  noun = if causes.size == 1 { "condition" } else { "conditions" }
  "{sentence} The clash is pulled in by your {noun} {list(causes, "and")}."
}
