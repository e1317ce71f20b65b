import ./examples { age, between, hours, job, mode, yes }

test "a filter that doesn't fit the bank is left out" {
  misfits = [
    Filter { question: "GONE", lead_in: "AGE", answers: [1] },
    Filter { question: "MODE", lead_in: "GONE", answers: [1] },
    Filter { question: "MODE", lead_in: "MODE", answers: [1] },
    Filter { question: "MODE", lead_in: "HOURS", answers: [1] },
    Filter { question: "MODE", lead_in: "JOB", answers: [2] },
  ]
  expect narrowed(examples.small_bank(), misfits) == examples.small_bank()
}

test "each filter that fits comes after the bank's own conditions, even behind one that doesn't" {
  bank = examples.small_bank()
  (young, by_bus) = (between(age, 16, 24), between(mode, 1, 1))
  narrower = narrowed(bank, [
    Filter(bank, hours, young),
    Filter { question: "GONE", lead_in: "AGE", answers: [1] },
    Filter { question: "HOURS", lead_in: "MODE", answers: [3] },
    Filter { question: "HOURS", lead_in: "MODE", answers: [1] },
  ])
  expect narrower.questions[hours].conditions == [between(job, yes, yes), young, by_bus]
  expect narrower.questions[..hours] == bank.questions[..hours]
}

test "a filter never gets anyone asked more" (
  links: List<examples.Link>,
  extra: examples.Link,
  person: u8,
) {
  bank = examples.tangled_bank(links)
  filter = Filter {
    question: "Q{extra.question % 5}",
    lead_in: "Q{extra.lead_in % 5}",
    answers: [extra.answer_bits % 3],
  }

  answers = examples.tangled_answers(person)
  for at in bank.places() {
    expect examples.gets_to(bank, answers, at)
      or not examples.gets_to(narrowed(bank, [filter]), answers, at)
  }
}
