import ./examples { hours, mode }

test "picks come in the bank's order, without repeats or codes that it doesn't have" {
  draft = Draft { picks: ["HOURS", "GONE", "MODE", "HOURS"] }
  expect draft.picks_in(examples.small_bank()) == [mode, hours]
}

test "a question that's picked twice goes at the first removal" {
  var draft = Draft {}
  draft.pick("MODE")
  draft.pick("MODE")
  expect draft.picks == ["MODE"]
  draft.unpick("MODE")
  expect draft == Draft {}
}
