import ./examples { age, hours, job, mode, place, school, school_job }

// Six people hear AGE, four JOB, three PLACE and HOURS, two MODE and one SCHOOL.
test "reach counts those who pass every condition on the way" {
  survey = examples.small_survey()
  expect survey.bank.places().map(at => survey.reach(at)) == [6, 4, 3, 2, 3, 1, 0]
}

test "a question costs its own time and its lead-ins', for those who hear each" {
  expect examples.small_survey().total_seconds([mode]) == 6 * 4 + 4 * 10 + 3 * 6 + 2 * 20
  expect examples.small_survey().total_seconds([]) == 0
}

test "a shared lead-in is counted once for each person who hears it" {
  survey = examples.small_survey()
  expect survey.added_seconds([], hours) == 6 * 4 + 4 * 10 + 3 * 8
  expect survey.added_seconds([mode], hours) == 3 * 8
  expect survey.brought_in([hours], mode) == [place, mode]
  expect survey.total_seconds([mode, hours]) == 122 + 24
  expect survey.seconds_by_person([mode, hours]) == [48, 28, 4, 48, 14, 4]
}

test "a question that's already pulled in adds nothing" {
  expect examples.small_survey().added_seconds([mode], job) == 0
}

test "a question that nobody reaches still costs its lead-ins" {
  expect examples.small_survey().added_seconds([age], school_job) == 4 * 10 + 1 * 5
}

test "an empty sample takes no time" {
  expect Survey(examples.small_bank(), []).added_seconds([], school) == 0
}

test "picks cost the same in any order" (
  links: List<examples.Link>,
  people: List<u8>,
  order: List<u8>,
) {
  sample = people.map(it => Person { name: "", home: 0, answers: examples.tangled_answers(it) })
  survey = Survey(examples.tangled_bank(links), sample)
  var picks = List<Size>(), quoted = 0
  for number in order {
    pick = Size(number) % examples.tangled_size
    quoted += survey.added_seconds(picks, pick)
    picks.push(pick)
  }

  expect quoted == survey.total_seconds(picks.sorted())
  expect quoted == survey.seconds_by_person(picks).sum()
}

test "a household's time is the sum of its members'" {
  expect examples.small_survey().seconds_by_home([mode, hours], 3) == [80, 66, 0]
}

test "someone who hears only lead-ins is told apart from someone who hears nothing" {
  survey = examples.small_survey()
  outcomes = survey.respondents.map(it => it.outcome(survey.bank, [mode], [place]))
  expect outcomes == [:asked, :screened_out, :left_alone, :asked, :left_alone, :left_alone]
}

test "a known question takes no time, but still routes people and pulls in its lead-ins" {
  survey = examples.small_survey(known: ["JOB"])
  expect survey.bank.places().map(at => survey.reach(at)) == [6, 4, 3, 2, 3, 1, 0]
  expect survey.added_seconds([], job) == 6 * 4 and survey.added_seconds([age], job) == 0
  expect survey.total_seconds([mode]) == 6 * 4 + 3 * 6 + 2 * 20
  expect survey.seconds_by_person([mode, hours]) == [38, 18, 4, 38, 4, 4]
  expect survey.seconds_by_home([mode, hours], 2) == [60, 46]
}

test "nobody counts as asked a known question, whether it's wanted or a lead-in" {
  survey = examples.small_survey(known: ["AGE", "MODE"])
  outcomes = survey.respondents.map(it => it.outcome(survey.bank, [mode], [age, place, mode]))
  expect outcomes
    == [:screened_out, :screened_out, :left_alone, :screened_out, :left_alone, :left_alone]
}
