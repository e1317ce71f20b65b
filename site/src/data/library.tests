import ../rules/clashes
import ../rules/survey { Survey }

test "just the four questions that were written to clash are out of reach" {
  blocked = file.bank.places().filter(at => clashes.judge(file.bank, at) is :blocked(_))
  expect blocked.map(at => file.bank.questions[at].code)
    == ["BIKEBUS", "PARKSAVED", "TERMJOB", "PARTOWN"]
}

test "besides those, only one question is too rare for the sample" {
  survey = Survey(file.bank, people())
  unasked = file.bank.places().filter(at => survey.reach(at) == 0)
  expect unasked.map(at => file.bank.questions[at].code)
    == ["BIKEBUS", "PARKSAVED", "LATECYCLE", "TERMJOB", "PARTOWN"]
}
