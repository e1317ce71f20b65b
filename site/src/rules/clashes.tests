import ./bank { Bank, Question }
import ./examples { age, job, mode, between, school, school_job }

fn blamed(bank: Bank, at: Size) -> List<(Size, List<Size>)> {
  :blocked(clashes) = judge(bank, bank, at) else return []
  clashes.map(clash => (clash.lead_in, clash.gates.map(gate => gate.question)))
}

fn with_question(conditions: List<Condition>) -> Bank {
  var bank = examples.small_bank()
  bank.add(examples.question("NEW", 5, :choices(["A"]), conditions))
  bank
}

test "a question that can be reached comes with someone who reaches it" {
  bank = examples.small_bank()
  expect judge(bank, bank, mode) == :open([16, 0, 0, 0, 0, 0, 0])
}

test "a clash between two lead-ins' own conditions is found" {
  expect blamed(examples.small_bank(), school_job) == [(age, [job, school])]
}

test "ranges that share just one answer don't clash" {
  expect blamed(with_question([between(job, 0, 0), between(age, 0, 16)]), 7).is_empty()
  expect blamed(with_question([between(job, 0, 0), between(age, 0, 15)]), 7) == [(age, [job, 7])]
}

test "three conditions can clash though no two do, and a bystander isn't blamed" {
  bank = with_question([
    between(mode, 0, 2),
    between(mode, 0, 1),
    between(mode, 1, 2),
    Condition { lead_in: mode, answers: [0, 2] },
  ])
  expect blamed(bank, 7) == [(mode, [7, 7, 7])]
}

test "a condition that accepts nothing clashes by itself" {
  expect blamed(with_question([Condition { lead_in: job, answers: [] }]), 7) == [(job, [7])]
}

test "a condition that's on a question twice is named once" {
  bank = with_question([between(job, 0, 0), between(age, 0, 15), between(age, 0, 15)])
  expect blamed(bank, 7) == [(age, [job, 7])]
}

test "each lead-in that has a clash is named" {
  bank = with_question([between(school_job, 0, 0), between(job, 1, 1)])
  expect blamed(bank, 7) == [(age, [job, school]), (job, [school_job, 7])]
}

test "a second clash on one lead-in isn't hidden behind the first" {
  bank = with_question([between(job, 0, 0), between(age, 0, 15), between(age, 0, 10)])
  expect blamed(bank, 7) == [(age, [job, 7]), (age, [job, 7])]
}

test "lifting the last condition of each clash lets someone through" (links: List<examples.Link>) {
  bank = examples.tangled_bank(links)
  at = bank.size() - 1
  :blocked(clashes) = judge(bank, bank, at) else return
  var mended = Bank()
  for place, question in bank.questions {
    conditions = question.conditions.filter(
      condition => clashes.all(it => it.gates.last() != Gate { question: place, condition })
    )
    mended.add(Question { ..question, conditions })
  }

  everyone = List.filled_by(243, number => examples.tangled_answers(number))
  expect everyone.any(it => examples.gets_to(mended, it, at))
}

test "dropping the designer's conditions that are named is enough, unless the bank's clash alone" (
  links: List<examples.Link>,
  designers_links: List<examples.Link>,
) {
  (unnarrowed, bank) =
    (examples.tangled_bank(links), examples.tangled_bank(designers_links + links))
  at = bank.size() - 1
  :blocked(clashes) = judge(bank, unnarrowed, at) else return
  named = clashes.flat_map(it => it.gates)
  var mended = Bank()
  for place, question in bank.questions {
    conditions = question.conditions.filter(
      condition => unnarrowed.questions[place].conditions.has(condition)
        or not named.has(Gate { question: place, condition })
    )
    mended.add(Question { ..question, conditions })
  }

  everyone = List.filled_by(243, number => examples.tangled_answers(number))
  expect everyone.any(it => examples.gets_to(mended, it, at))
    or clashes.any(
      clash => clash.gates.all(it => unnarrowed.questions[it.question].conditions.has(it.condition))
    )
}

test "a question that only the designer put out of reach is marked with a condition of theirs" (
  links: List<examples.Link>,
  designers_link: examples.Link,
) {
  // The last question has no conditions in the bank, so that it starts within reach.
  earlier = links.filter(link => link.question % 4 != 3)
  unnarrowed = examples.tangled_bank(earlier)
  bank = examples.tangled_bank(earlier + [examples.Link { ..designers_link, question: 3 }])
  :blocked(clashes) = judge(bank, unnarrowed, bank.size() - 1) else return
  expect clashes.all(
    clash => (clash.gates + clash.pulled_in_by).any(gate => gate.is_designers(unnarrowed))
  )
}

// Returns where each condition that pulls in a clash is, and its lead-in.
fn pulled_in_by(designers: List<(Size, Condition)>) -> List<List<(Size, Size)>> {
  unnarrowed = with_question([between(school, 0, 0)])
  var bank = copy unnarrowed
  for (at, condition) in designers { bank.narrow(at, condition) }
  :blocked(clashes) = judge(bank, unnarrowed, 7) else panic("it's out of reach")
  clashes.map(clash => clash.pulled_in_by.map(gate => (gate.question, gate.condition.lead_in)))
}

test "each of the designer's conditions that leads back to the clash is named, and no other" {
  (has_job, by_car, is_young) = (between(job, 0, 0), between(mode, 0, 0), between(age, 0, 20))
  expect pulled_in_by([(7, by_car), (7, is_young)]) == [[(7, mode)]]
  expect pulled_in_by([(7, by_car), (school, has_job)]) == [[(school, job), (7, mode)]]

  // This one is on a question that's off the way, and the next is in the clash itself.
  expect pulled_in_by([(7, has_job), (examples.hours, by_car)]) == [[(7, job)]]
  expect pulled_in_by([(7, between(age, 50, 60))]) == [[]]
}

test "the verdict agrees with trying every way to answer" (links: List<examples.Link>) {
  bank = examples.tangled_bank(links)
  everyone = List.filled_by(243, number => examples.tangled_answers(number))
  for at in bank.places() {
    expect (judge(bank, bank, at) is :open(_)) == everyone.any(it => examples.gets_to(bank, it, at))
  }
}

test "a clash would be gone without any one of its conditions" (links: List<examples.Link>) {
  bank = examples.tangled_bank(links)
  :blocked(clashes) = judge(bank, bank, bank.size() - 1) else return
  for clash in clashes {
    for i in 0..clash.gates.size {
      others = clash.gates[..i] + clash.gates[i + 1..]
      expect [Size(0), 1, 2].any(answer => others.all(it => it.condition.answers.has(answer)))
    }
  }
}

test "a skip is put down to the first condition that fails, and not to an answer that's never given" {
  bank = examples.small_bank()
  expect first_closed_gate(bank, mode, [9, 1, 1, 0, 0, 0, 0])?.condition.lead_in == age
  expect first_closed_gate(bank, mode, [30, 1, 1, 0, 0, 0, 0])?.condition.lead_in == job
  expect first_closed_gate(bank, mode, [30, 0, 0, 0, 0, 0, 0]) is none
}
