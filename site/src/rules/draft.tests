import ./examples { hours, mode }

test "picks come in the bank's order, without repeats or codes that it doesn't have" {
  draft = Draft { picks: ["HOURS", "GONE", "MODE", "HOURS"] }
  expect draft.picks_in(examples.small_bank()) == [mode, hours]
}

test "a question that's picked twice goes at the first removal" {
  var draft = Draft {}
  draft.pick("MODE")
  draft.pick("MODE")
  expect draft.picks == ["MODE"]
  draft.unpick("MODE")
  expect draft == Draft {}
}

test "a filter replaces the one on the same lead-in, and no other" {
  var draft = Draft {}
  draft.narrow(Filter { question: "MODE", lead_in: "AGE", answers: [20] })
  draft.narrow(Filter { question: "HOURS", lead_in: "AGE", answers: [30] })
  draft.narrow(Filter { question: "MODE", lead_in: "JOB", answers: [0] })
  draft.narrow(Filter { question: "MODE", lead_in: "AGE", answers: [40] })
  expect draft.filters.map(it => it.answers[0]) == [30, 0, 40]
}

test "a question that's marked twice loses its mark at once, and is never picked by it" {
  var draft = Draft { known: ["JOB"] }
  draft.set_known("AGE", true)
  draft.set_known("AGE", true)
  expect draft == Draft { known: ["JOB", "AGE"] }
  draft.set_known("AGE", false)
  expect draft == Draft { known: ["JOB"] }
}
