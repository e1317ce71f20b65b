import ./examples { age, hours, job, mode, only_if }

expect minutes(0, 100) == "0.00"
expect minutes(29, 100) == "<0.01"
expect minutes(30, 100) == "0.01"
expect minutes(6945, 100) == "1.16"
expect minutes(5999, 100) == "1.00"
expect duration(59) == "59 s"
expect duration(120) == "2 min"
expect duration(125) == "2 min 5 s"

test "a condition reads as a person would say it" {
  bank = examples.small_bank()
  expect condition(bank, only_if(age, 16, 99)) == "AGE: 16 years or more"
  expect condition(bank, only_if(age, 5, 15)) == "AGE: 5 to 15 years"
  expect condition(bank, only_if(hours, 0, 29)) == "HOURS: up to 29 hours"
  expect condition(bank, only_if(age, 0, 99)) == "AGE: any answer"
  expect condition(bank, only_if(age, 1, 1)) == "AGE: 1 year"
  expect condition(bank, only_if(job, 0, 0)) == "JOB: Yes"
  expect condition(bank, only_if(mode, 0, 2)) == "MODE: Car, Bus or Foot"
  expect condition(bank, Condition { lead_in: age, answers: [3, 5] }) == "AGE: 3 years or 5 years"
  expect condition(bank, Condition { lead_in: age, answers: [] }) == "AGE: no answer at all"
}
