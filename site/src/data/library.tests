import json
import ../rules/bank { Condition }
import ../rules/clashes
import ../rules/draft { Draft, Loss }
import ../rules/examples
import ../rules/filter { Filter }
import ../rules/interviewer
import ../rules/narrowing { narrowed }
import ../rules/own
import ../rules/question_form { QuestionForm }
import ../rules/script
import ../rules/search
import ../rules/survey { Survey }
import ../rules/words

test "just the four questions that were written to clash are out of reach" {
  blocked = file.bank.places().filter(at => clashes.judge(file.bank, file.bank, at) is :blocked(_))
  expect blocked.map(at => file.bank.questions[at].code)
    == ["BIKEBUS", "PARKSAVED", "TERMJOB", "PARTOWN"]
}

test "besides those, only one question is too rare for the sample" {
  survey = Survey(file.bank, people())
  unreached = file.bank.places().filter(at => survey.reach(at) == 0)
  expect unreached.map(at => file.bank.questions[at].code)
    == ["BIKEBUS", "PARKSAVED", "LATECYCLE", "TERMJOB", "PARTOWN"]
}

test "an interviewer with the whole bank's script asks each question of as many as its reach" {
  (bank, sample) = (file.bank, people())
  survey = Survey(bank, sample)
  entries = interviewer.read(script.write(bank, bank, bank.places()))
  heard = sample.flat_map(person => interviewer.interview(entries, bank, person.answers))
  expect bank.places().map(at => heard.count(it => it == at))
    == bank.places().map(at => survey.reach(at))
}

// Some labels have "or" in them, and a designer can tick any of a question's choices.
test "no condition on the bank's choices can be read in two ways" {
  for question in file.bank.questions {
    :choices(labels) = question.scale else continue
    for bits in 1..1 << labels.size {
      ticked = List.filled_by(labels.size, i => Size(i)).filter(i => (bits >> i) & 1 == 1)
      expect interviewer.readings(labels, words.answers(question, ticked))
        == [ticked.map(i => Int(i))]
    }
  }
}

test "each question is found by each of its choices" {
  for at, question in file.bank.questions {
    :choices(labels) = question.scale else continue
    for label in labels { expect search.find(file.bank, label, question.topic).has(at) }
  }
}

// Saves "only if Self-employed" on Weekly hours, and returns its conditions in an edited bank.
fn reopened(before: Str, after: Str) -> List<Text> {
  hours = file.bank.find("HOURS") else panic("it's in the bank")
  activity = file.bank.find("ACTIVITY") else panic("it's in the bank")
  filter = Filter(file.bank, hours, Condition { lead_in: activity, answers: [1] })
  saved = json.decode<Draft>(json.encode(Draft { filters: [filter] }))
  edited = narrowed(bank_file.read(source.replace(before, after)).bank, saved.filters)
  edited.questions[hours].conditions[1..].map(it => words.condition(edited, it))
}

test "a saved condition follows its choice when that moves, and is left out when that goes" {
  expect reopened("choose: Employee | Self-employed", "choose: Self-employed | Employee")
    == ["Main activity: Self-employed"]
  expect reopened("Self-employed", "Freelance").is_empty()
}

test "in a bank without Falls and Shared ownership, the questions after those go last, in order" {
  var draft = Draft {}
  places: List<(Text, Text?)> = [
    ("C", "PARTOWN"), ("B", "FALLS"), ("End", none), ("A", "FALLS"), ("Stays", "WARM"),
  ]
  for (title, after) in places {
    draft.write(file.bank, QuestionForm {
      ..examples.form(title, []),
      topic: "Health",
      after,
      is_written: true,
    })
  }

  kept = source.split_text("\n\n")
    .list()
    .filter(it => not it.contains("FALLS") and not it.contains("PARTOWN"))
  edited = bank_file.read(kept.map(it => Text(it)).join("\n\n")).bank
  var opened = json.decode<Draft>(json.encode(draft))
  opened.settle(edited)
  whole = own.merged(edited, opened.questions)
  opened.fit(whole)
  expect whole.questions.last_items(5).map(it => it.title)
    == ["Connection for work", "End", "A", "B", "C"]
  expect opened.left_out == whole.questions.last_items(3).map(it => Loss.place(it.code))
  expect opened.picks == draft.picks
}

test "in a bank without Born abroad, its mark is left out and the others stay" {
  kept = source.split_text("\n\n").list().filter(it => not it.contains("BORN"))
  edited = bank_file.read(kept.map(it => Text(it)).join("\n\n")).bank
  var opened = json.decode<Draft>(json.encode(Draft { known: ["BORN", "AGE"] }))
  opened.fit(edited)
  expect opened == Draft { known: ["AGE"], left_out: [:mark("BORN")] }
}
