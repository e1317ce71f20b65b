// Writes a questionnaire out as the script that an interviewer would follow.
import ./bank { Bank }
import ./clashes
import ./routing { is_needed, reaches }
import ./words

part script_lemmas

// One ASK IF or COPY ONLY IF line. It names an entry by its place in the script, and not in the
// bank.
data AskIf { entry: Size, answers: List<Size> }

// An entry that `is_copied` is filled in from records, and any other by asking.
data Entry { question: Size, ask_if: List<AskIf>, is_copied: Bool }

// What an interviewer does, who has only the script: they fill in an entry for someone if, for each
// of its lines, they've already filled in the entry that it names with one of its answers.
spec fn is_filled_in(script: [Entry], answers: [Size], place: Size) -> Bool {
  decreases place

  place < script.size and every line in script[place].ask_if {
    line.entry < place
      and is_filled_in(script, answers, line.entry)
      and answers.get(script[line.entry].question) is some(answer)
      and line.answers.has(answer)
  }
}

fn entries(bank: Bank, picks: [Size]) -> List<Entry> {
  claim result.map(it => it.question) == bank.places().filter(at => is_needed(bank, picks, at))

  // A known question is never asked, and no other is looked for in the records.
  claim every entry in result { entry.is_copied == bank.questions[entry.question].is_known }

  // The interviewer gets an answer from just the people who are counted, whatever they answer.
  claim every answers: List<Size> {
    every place, entry in result {
      is_filled_in(result, answers, place) == reaches(bank, answers, entry.question)
    }
  }

  questionnaire = routing.pull_in(bank, picks)
  script = questionnaire.map(at => entry_for(bank, questionnaire, at))
  prove every later in 0..questionnaire.size {
    every earlier in 0..later { questionnaire[earlier] < questionnaire[later] }
  }

  prove is_renumbering(bank, questionnaire, script)
  prove every answers: List<Size> {
    every place, entry in script {
      is_filled_in(script, answers, place) == reaches(bank, answers, entry.question)
    }
  } by {
    following_is_reaching(bank, questionnaire, script, answers, place)
  }

  script
}

fn entry_for(bank: Bank, questionnaire: [Size], at: Size) -> Entry {
  claim result.question == at and is_entry_for(bank, questionnaire, result)
  claim result.is_copied == bank.questions[at].is_known

  ask_if = bank.questions[at].conditions.map(condition => AskIf {
    entry: questionnaire.find(condition.lead_in) else panic("every lead-in is pulled in"),
    answers: condition.answers,
  })

  Entry { question: at, ask_if, is_copied: bank.questions[at].is_known }
}

// `unnarrowed` is the bank without the designer's conditions.
pub fn write(bank: Bank, unnarrowed: Bank, picks: [Size]) -> Text {
  script = entries(bank, picks)
  var text = "A question that was skipped passes no condition.\n"
  for place, entry in script {
    text.add("\n{written(bank, unnarrowed, script, place, is_picked: picks.has(entry.question))}")
  }

  text
}

fn written(
  bank: Bank,
  unnarrowed: Bank,
  script: [Entry],
  place: Size,
  is_picked: Bool = true,
) -> Text {
  at = script[place].question
  question = bank.questions[at]
  lines = script[place].ask_if.map(
    it => "{number(it.entry)} is {words.answers(bank.questions[script[it.entry].question], it.answers)}"
  )
  var text = "{number(place)}. {question.title}{if is_picked { "" } else { " (lead-in)" }}"
  text.add(if question.is_untested() { " [Untested]\n" } else { "\n" })
  text.add(instruction(script[place].is_copied, lines))
  if clashes.judge(bank, unnarrowed, at) is :blocked(found) {
    for clash in found {
      text.add("NOBODY COULD REACH THIS. {words.clash(bank, clash)}\n")
    }
  }

  text.add("{question.wording}\n")
  match question.scale {
    :choices(labels) => for label in labels { text.add("  [ ] {label}\n") }
    :number(highest, unit) => text.add("  ___ {unit} (0 to {highest})\n")
    :written => text.add("  ____________________ (written answer)\n")
  }

  text
}

fn instruction(is_copied: Bool, lines: [Text]) -> Text {
  conditions = lines.join("\nAND IF ")
  if not is_copied {
    return if lines.is_empty() { "ASK ALL\n" } else { "ASK IF {conditions}\n" }
  }

  heading = "DON'T ASK: COPY FROM RECORDS\n"
  if lines.is_empty() { heading } else { "{heading}COPY ONLY IF {conditions}\n" }
}

fn number(place: Size) -> Text { "Q{place + 1}" }
