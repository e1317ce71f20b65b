import ./examples { age }

test "numbers with a gap keep it until the range is moved" {
  (bank, gapped) = (examples.small_bank(), Condition { lead_in: age, answers: [3, 5] })
  var form = ConditionForm(bank, [gapped], age)
  expect form.range == Range { low: 3, high: 5 } and form.condition(age) == gapped
  form.range = Range { low: 3, high: 6 }
  expect form.filled_in(age) == examples.between(age, 3, 6)
}
