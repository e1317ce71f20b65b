import ./examples { age, hours, job, mode, place, school, school_job }

fn ranked(picks: [Size], order: Order) -> List<Size> {
  survey = examples.small_survey()
  rank(survey, picks, survey.bank.places(), order).map(it => it.question)
}

// With nothing picked, AGE adds 24 s, SCHOOL 29, JOB 64, SCHOOL_JOB 69, PLACE 82, HOURS 88 and
// MODE 122.
test "the least added time comes first, but a question that nobody is asked comes last" {
  expect ranked([], :least_time) == [age, school, job, place, hours, mode, school_job]
}

test "time settles a tie between questions that are asked of as many people" {
  expect ranked([], :most_people) == [age, job, place, hours, mode, school, school_job]
}

// That's 4 s an answer for AGE, 16 for JOB, 27.3 for PLACE, 29 for SCHOOL and 29.3 for HOURS.
test "time per answer weighs the two against each other" {
  expect ranked([], :best_value) == [age, job, place, school, hours, mode, school_job]
}

test "a pick and its lead-ins leave the results, and make the rest cheaper" {
  expect rank(examples.small_survey(), [place], [age, job, place, mode, hours], :least_time) == [
    Quote { question: hours, added_seconds: 24, reach: 3 },
    Quote { question: mode, added_seconds: 40, reach: 2 },
  ]
}

test "a known question is ranked by those whom it's known for, and comes last if there are none" {
  survey = examples.small_survey(known: ["AGE", "JOB", "SCHOOL_JOB"])
  found = [school_job, school, hours, job, age]
  expect rank(survey, [], found, :least_time).map(it => (it.question, it.added_seconds))
    == [(age, 0), (job, 0), (school, 5), (hours, 24), (school_job, 5)]
  expect rank(survey, [], found, :most_people).map(it => it.question)
    == [age, job, hours, school, school_job]
}
