// Writes a questionnaire out as the script that an interviewer would follow.
import ./bank { Bank, Condition }
import ./clashes
import ./routing
import ./words

pub fn write(bank: Bank, picks: [Size]) -> Text {
  questionnaire = routing.pull_in(bank, picks)
  entries = questionnaire.map(at => entry(bank, questionnaire, at, is_picked: picks.has(at)))
  "A question that was skipped passes no condition.\n\n{entries.join("\n")}"
}

fn entry(bank: Bank, questionnaire: [Size], at: Size, is_picked: Bool = true) -> Text {
  question = bank.questions[at]
  conditions = question.conditions.map(it => condition(bank, questionnaire, it))
  var text =
    "{number(questionnaire, at)}. {question.title}{if is_picked { "" } else { " (lead-in)" }}\n"
  text.add(
    if conditions.is_empty() { "ASK ALL\n" } else { "ASK IF {conditions.join("\nAND IF ")}\n" }
  )
  if clashes.judge(bank, at) is :blocked(found) {
    for clash in found {
      text.add("NOBODY COULD REACH THIS. {words.clash(bank, clash)}\n")
    }
  }

  text.add("{question.wording}\n")
  match question.scale {
    :choices(labels) => for label in labels { text.add("  [ ] {label}\n") }
    :number(highest, unit) => text.add("  ___ {unit} (0 to {highest})\n")
  }

  text
}

fn condition(bank: Bank, questionnaire: [Size], rule: Condition) -> Text {
  "{number(questionnaire, rule.lead_in)} is {words.answers(bank.questions[rule.lead_in], rule.answers)}"
}

fn number(questionnaire: [Size], at: Size) -> Text {
  "Q{1 + (questionnaire.find(at) else panic("every lead-in is pulled in"))}"
}
