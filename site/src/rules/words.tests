import ./bank { Scale }
import ./examples { age, hours, job, mode, between }

expect minutes(0, 100) == "0.00"
expect minutes(29, 100) == "<0.01"
expect minutes(30, 100) == "0.01"
expect minutes(6945, 100) == "1.16"
expect minutes(5999, 100) == "1.00"
expect duration(59) == "59 s"
expect duration(120) == "2 min"
expect duration(125) == "2 min 5 s"

test "a condition reads as a person would say it" {
  bank = examples.small_bank()
  expect condition(bank, between(age, 16, 99)) == "AGE: 16 years or more"
  expect condition(bank, between(age, 5, 15)) == "AGE: 5 to 15 years"
  expect condition(bank, between(hours, 0, 29)) == "HOURS: up to 29 hours"
  expect condition(bank, between(age, 0, 99)) == "AGE: any answer"
  expect condition(bank, between(age, 1, 1)) == "AGE: 1 year"
  expect condition(bank, between(job, 0, 0)) == "JOB: Yes"
  expect condition(bank, between(mode, 0, 2)) == "MODE: Car, Bus or Foot"
  expect condition(bank, Condition { lead_in: age, answers: [3, 5] }) == "AGE: 3 years or 5 years"
  expect condition(bank, Condition { lead_in: age, answers: [] }) == "AGE: no answer at all"
}

test "no two conditions on a question read the same, whatever its labels" {
  pool: List<Text> = ["A", "B", "C", "A or B", "A, B", "B or C", "A or", "or B", "A,", "A or not"]
  for bits in 0..1 << pool.size {
    labels = subset(pool.size, bits).map(i => pool[i])
    if labels.size > 5 { continue }
    question = examples.question("X", 5, :choices(labels), [])
    phrases =
      List.filled_by(1 << labels.size, ticks => answers(question, subset(labels.size, ticks)))
    expect Set.of(phrases).size == phrases.size
  }
}

fn subset(size: Size, bits: Int) -> List<Size> {
  List.filled_by(size, i => Size(i)).filter(i => (bits >> i) & 1 == 1)
}

test "labels are quoted only where one could be taken for the start of a list" {
  drink = examples.question("X", 5, :choices(["Tea", "Coffee", "Tea or Coffee"]), [])
  expect answers(drink, [0, 1]) == "‘Tea’ or ‘Coffee’" and answers(drink, [2]) == "‘Tea or Coffee’"
  often = examples.question("X", 5, :choices(["Once or twice", "More"]), [])
  expect answers(often, [0, 1]) == "Once or twice or More"
}

const tricky: List<Text> = ["A", "B", "A or B", "A, B", "B or C", "C"]

// X has this scale, and leads to Y.
fn two_questions(scale: Scale) -> Bank {
  var bank = Bank()
  bank.add(examples.question("X", 5, scale, []))
  bank.add(examples.question("Y", 5, :written, []))
  bank
}

fn every_condition(bank: Bank) -> List<Condition> {
  count = bank.questions[0].answer_count()
  List.filled_by((1 << count) - 1, bits => Condition {
    lead_in: 0,
    answers: subset(count, bits + 1),
  })
}

test "a saved condition that fits the bank reads as it does in the tray" {
  choices = List.filled_by(1 << tricky.size, bits => subset(tricky.size, bits).map(i => tricky[i]))
  for scale in choices[1..].map(it => Scale.choices(it)) + [Scale.number(5, "years")] {
    bank = two_questions(scale)
    for rule in every_condition(bank) {
      expect saved_condition(bank, Filter(bank, 1, rule), []) == "“{condition(bank, rule)}” (on Y)"
    }
  }
}

test "no two saved conditions in a list read the same, whatever has become of their lead-in" {
  was = two_questions(:choices(tricky))
  now = each(was, two_questions(:choices(["A", "B"])), two_questions(:written), Bank())
  filters = every_condition(was).map(it => Filter(was, 1, it))
  for i, one in filters {
    for other in filters[..i] {
      expect saved_condition(now, one, [one, other]) != saved_condition(now, other, [one, other])
    }
  }
}
