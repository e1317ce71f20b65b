import ./bank { Misfit }
import ./examples { age, hours, job, mode, no, place, school, school_job, yes }

test "a question pulls in its lead-ins, and theirs" {
  expect pull_in(examples.small_bank(), [mode]) == [age, job, place, mode]
  expect pull_in(examples.small_bank(), [school_job]) == [age, job, school, school_job]
  expect pull_in(examples.small_bank(), []).is_empty()
}

test "a shared lead-in comes in once, whatever the order of the picks" {
  expect pull_in(examples.small_bank(), [hours, mode, hours]) == [age, job, place, mode, hours]
}

test "a child isn't asked about work, even one who would say that they have a job" {
  reached = route(examples.small_bank(), [15, yes, yes, 0, 10, yes, yes])
  expect reached == [true, false, false, false, false, true, false]
}

test "an answer that fails skips all that follows from it" {
  reached = route(examples.small_bank(), [16, yes, no, 0, 10, yes, yes])
  expect reached == [true, true, true, false, true, false, false]
}

test "a bank refuses a condition on a later question, or on an answer that isn't offered" {
  var bank = examples.small_bank()
  looks_ahead = examples.question("X", 5, :choices(["A"]), [examples.between(7, 0, 0)])
  expect bank.add(looks_ahead) fails Misfit.bad_condition
  names_a_third = examples.question("X", 5, :choices(["A"]), [examples.between(job, 0, 2)])
  expect bank.add(names_a_third) fails Misfit.bad_condition
  expect bank.add(examples.question("X", 5, :choices([]), [])) fails Misfit.no_answers
}

test "a bank refuses a second question with the same code" {
  var bank = examples.small_bank()
  expect bank.add(examples.question("JOB", 5, :choices(["A"]), [])) fails Misfit.code_in_use
}

test "routing agrees with following each route back" (links: List<examples.Link>, person: u8) {
  bank = examples.tangled_bank(links)
  answers = examples.tangled_answers(person)
  expect route(bank, answers) == bank.places().map(at => examples.gets_to(bank, answers, at))
}

test "a bank refuses a condition on a written answer" {
  var bank = examples.small_bank()
  bank.add(examples.question("WHY", 5, :written, []))
  follow_up = examples.question("X", 5, :choices(["A"]), [examples.between(7, 0, 0)])
  expect bank.add(follow_up) fails Misfit.bad_condition
}
