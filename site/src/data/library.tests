import ../rules/clashes

test "just the four questions that were written to clash are out of reach" {
  blocked = file.bank.places().filter(at => clashes.judge(file.bank, at) is :blocked(_))
  expect blocked.map(at => file.bank.questions[at].code)
    == ["BIKEBUS", "PARKSAVED", "TERMJOB", "PARTOWN"]
}
