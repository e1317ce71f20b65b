import ../rules/clashes
import ../rules/interviewer
import ../rules/script
import ../rules/search
import ../rules/survey { Survey }
import ../rules/words

test "just the four questions that were written to clash are out of reach" {
  blocked = file.bank.places().filter(at => clashes.judge(file.bank, file.bank, at) is :blocked(_))
  expect blocked.map(at => file.bank.questions[at].code)
    == ["BIKEBUS", "PARKSAVED", "TERMJOB", "PARTOWN"]
}

test "besides those, only one question is too rare for the sample" {
  survey = Survey(file.bank, people())
  unasked = file.bank.places().filter(at => survey.reach(at) == 0)
  expect unasked.map(at => file.bank.questions[at].code)
    == ["BIKEBUS", "PARKSAVED", "LATECYCLE", "TERMJOB", "PARTOWN"]
}

test "an interviewer with the whole bank's script asks each question of as many as its reach" {
  (bank, sample) = (file.bank, people())
  survey = Survey(bank, sample)
  entries = interviewer.read(script.write(bank, bank, bank.places()))
  heard = sample.flat_map(person => interviewer.interview(entries, bank, person.answers))
  expect bank.places().map(at => heard.count(it => it == at))
    == bank.places().map(at => survey.reach(at))
}

// Some labels have "or" in them, and a designer can tick any of a question's choices.
test "no condition on the bank's choices can be read in two ways" {
  for question in file.bank.questions {
    :choices(labels) = question.scale else continue
    for bits in 1..1 << labels.size {
      ticked = List.filled_by(labels.size, i => Size(i)).filter(i => (bits >> i) & 1 == 1)
      expect interviewer.readings(labels, words.answers(question, ticked))
        == [ticked.map(i => Int(i))]
    }
  }
}

test "each question is found by each of its choices" {
  for at, question in file.bank.questions {
    :choices(labels) = question.scale else continue
    for label in labels { expect search.find(file.bank, label, question.topic).has(at) }
  }
}
