import ./bank { Scale }
import ./examples { age, hours, job, mode, between, yes }

test "picks come in the bank's order, without repeats or codes that it doesn't have" {
  draft = Draft { picks: ["HOURS", "GONE", "MODE", "HOURS"] }
  expect draft.picks_in(examples.small_bank()) == [mode, hours]
}

test "a question that's picked twice goes at the first removal" {
  var draft = Draft {}
  draft.pick("MODE")
  draft.pick("MODE")
  expect draft.picks == ["MODE"]
  draft.unpick("MODE")
  expect draft == Draft {}
}

test "a filter replaces the one on the same lead-in, and no other" {
  var draft = Draft {}
  draft.narrow(Filter { question: "MODE", lead_in: "AGE", answers: [20] })
  draft.narrow(Filter { question: "HOURS", lead_in: "AGE", answers: [30] })
  draft.narrow(Filter { question: "MODE", lead_in: "JOB", answers: [0] })
  draft.narrow(Filter { question: "MODE", lead_in: "AGE", answers: [40] })
  expect draft.filters.map(it => it.answers[0]) == [30, 0, 40]
}

test "a filter that doesn't fit the bank is left out" {
  misfits = [
    Filter { question: "GONE", lead_in: "AGE", answers: [1] },
    Filter { question: "MODE", lead_in: "GONE", answers: [1] },
    Filter { question: "MODE", lead_in: "MODE", answers: [1] },
    Filter { question: "MODE", lead_in: "HOURS", answers: [1] },
    Filter { question: "MODE", lead_in: "JOB", answers: [2] },
  ]
  expect narrowed(examples.small_bank(), misfits) == examples.small_bank()
}

test "each filter that fits comes after the bank's own conditions, even behind one that doesn't" {
  bank = examples.small_bank()
  (young, by_bus) = (between(age, 16, 24), between(mode, 1, 1))
  narrower = narrowed(bank, [
    Filter(bank, hours, young),
    Filter { question: "GONE", lead_in: "AGE", answers: [1] },
    Filter { question: "HOURS", lead_in: "MODE", answers: [3] },
    Filter { question: "HOURS", lead_in: "MODE", answers: [1] },
  ])
  expect narrower.questions[hours].conditions == [between(job, yes, yes), young, by_bus]
  expect narrower.questions[..hours] == bank.questions[..hours]
}

// Saves a condition on a lead-in with one scale, and returns what it passes once that has another.
fn reopened(before: Scale, answers: List<Size>, after: Scale) -> List<Size>? {
  [made_in, opened_in] = [before, after].map(scale => {
    var bank = Bank()
    bank.add(examples.question("LEAD", 5, scale, []))
    bank.add(examples.question("NEXT", 5, :choices(["A"]), []))
    bank
  }) else panic("there are two")

  saved = json.encode(Draft { filters: [Filter(made_in, 1, Condition { lead_in: 0, answers })] })
  narrowed(opened_in, json.decode<Draft>(saved).filters).questions[1].conditions.first()?.answers
}

test "a filter is kept just while its lead-in offers all its answers" {
  (abc, to_nine) = (Scale.choices(["A", "B", "C"]), Scale.number(9, "days"))
  expect reopened(abc, [0, 2], :choices(["New", "C", "A"])) == [2, 1]
  expect reopened(abc, [2], :choices(["C"])) == [0]
  expect reopened(abc, [0, 2], :choices(["A", "B", "D"])) is none
  expect reopened(to_nine, [8, 9], :number(20, "days")) == [8, 9]
  expect reopened(to_nine, [7, 8], :number(8, "days")) == [7, 8]
  expect reopened(to_nine, [8, 9], :number(8, "days")) is none
  expect reopened(abc, [1], to_nine) is none and reopened(to_nine, [1], abc) is none
  expect reopened(abc, [0], :written) is none and reopened(to_nine, [0], :written) is none
}

test "a filter never gets anyone asked more" (
  links: List<examples.Link>,
  extra: examples.Link,
  person: u8,
) {
  bank = examples.tangled_bank(links)
  filter = Filter {
    question: "Q{extra.question % 5}",
    lead_in: "Q{extra.lead_in % 5}",
    answers: [extra.answer_bits % 3],
  }

  answers = examples.tangled_answers(person)
  for at in bank.places() {
    expect examples.gets_to(bank, answers, at)
      or not examples.gets_to(narrowed(bank, [filter]), answers, at)
  }
}

test "a question that's marked twice loses its mark at once, and is never picked by it" {
  var draft = Draft { known: ["JOB"] }
  draft.set_known("AGE", true)
  draft.set_known("AGE", true)
  expect draft == Draft { known: ["JOB", "AGE"] }
  draft.set_known("AGE", false)
  expect draft == Draft { known: ["JOB"] }
}
