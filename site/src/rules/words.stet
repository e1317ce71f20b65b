// Puts times and conditions into words.
import ./bank { Bank, Condition, Question }
import ./clashes { Clash }

// Shows a time for the whole sample as the minutes for an average household. Some time is never
// shown as none.
pub fn minutes(seconds: Int, households: Int) -> Text {
  hundredths = hundredths_each(seconds, households)
  if hundredths == 0 and seconds > 0 { return "<0.01" }
  "{hundredths / 100}.{(hundredths % 100).zero_pad(2)}"
}

// Rounds to the nearest hundredth of a minute for each household.
fn hundredths_each(seconds: Int, households: Int) -> Int {
  claim if seconds >= 0 and households > 0 {
    (result * 60 * households - seconds * 100).abs() <= 30 * households
  }

  (seconds * 100 + households * 30) / (households * 60)
}

pub fn duration(seconds: Int) -> Text {
  if seconds < 60 { return "{seconds} s" }
  if seconds % 60 == 0 { "{seconds / 60} min" } else { "{seconds / 60} min {seconds % 60} s" }
}

pub fn answer(question: Question, given: Size) -> Text {
  match question.scale {
    :choices(labels) => labels[given]
    :number(_, unit) => "{given} {if given == 1 { unit.strip_suffix("s") else unit } else { unit }}"
  }
}

// Gives "Age: 16 years or more".
pub fn condition(bank: Bank, rule: Condition) -> Text {
  lead_in = bank.questions[rule.lead_in]
  "{lead_in.title}: {answers(lead_in, rule.answers)}"
}

pub fn answers(question: Question, accepted: [Size]) -> Text {
  low = accepted.min() else return "no answer at all"
  high = accepted.max() else low
  is_range = low < high and Set.of(accepted).size == high - low + 1
  if question.scale is not :number(highest, _) or not is_range {
    return list(accepted.map(given => answer(question, given)), "or")
  }

  if low == 0 and high == highest { return "any answer" }
  if high == highest { return "{answer(question, low)} or more" }
  if low == 0 { "up to {answer(question, high)}" } else { "{low} to {answer(question, high)}" }
}

// Gives "A, B and C".
pub fn list(items: [Text], joiner: Str) -> Text {
  last = items.last() else return ""
  if items.size == 1 { last } else { "{items[..items.size - 1].join(", ")} {joiner} {last}" }
}

// Gives "Age would have to be 16 years or more (for Job) and 5 to 15 years (for School).", and then
// any conditions of the designer's that pull the clash in.
pub fn clash(bank: Bank, found: Clash) -> Text {
  lead_in = bank.questions[found.lead_in]
  demands = found.gates.map(
    gate => "“{answers(lead_in, gate.condition.answers)}” (for {bank.questions[gate.question].title})"
  )
  sentence = "{lead_in.title} would have to be {list(demands, "and")}."
  causes = found.pulled_in_by.map(
    gate => "“{condition(bank, gate.condition)}” (on {bank.questions[gate.question].title})"
  )
  if causes.is_empty() { return sentence }
  noun = if causes.size == 1 { "condition" } else { "conditions" }
  "{sentence} The clash is pulled in by your {noun} {list(causes, "and")}."
}
