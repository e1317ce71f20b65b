import ./examples
import ./survey { Survey }

fn titles(own: [OwnQuestion]) -> List<Text> {
  merged(examples.small_bank(), own).questions.map(it => it.title)
}

// A generated move puts one of five questions after the question at some place, or else last.
data Move { question: u8, after: u8? }

test "a question goes directly where it's put, and the others keep their order" (
  moves: List<Move>,
) {
  bank = examples.small_bank()
  var own = List<OwnQuestion>(), order = bank.questions.map(it => it.code)
  for move in moves {
    question = examples.own_question(move.question % 5, [50, 50])
    order.retain(code => code != question.code())
    gap = if move.after is some(number) { number % order.size + 1 } else { order.size }
    place: Place = if move.after is none { :last } else { :after(order[gap - 1]) }
    order.insert(gap, question.code())
    others = own.filter(it => it.id != question.id)
    own = placed(bank, others, question, place) else panic("the place is there")
    expect merged(bank, own).questions.map(it => it.code) == order
    expect own.map(it => it.code()) == order.filter(code => bank.find(code) is none)
  }
}

expect placed(examples.small_bank(), [], examples.own_question(1, []), :after("GONE")) is none

test "questions that are put among the bank's change nobody's way through those" {
  before = examples.small_survey()
  own = [
    OwnQuestion { ..examples.own_question(1, [50, 50]), after: "AGE" },
    OwnQuestion { ..examples.own_question(2, []), after: "PLACE" },
  ]
  people = answering(before.bank, own, before.respondents.map(it => it.person))
  survey = Survey(merged(before.bank, own), people)
  expect titles(own)[..6] == ["AGE", "Mine 1", "JOB", "PLACE", "Mine 2", "MODE"]
  expect survey.bank.places().map(at => survey.reach(at)) == [6, 6, 4, 3, 6, 2, 3, 1, 0]
  expect people.count(it => it.answers[1] == 0) == 3
  expect people.all(it => survey.bank.offers(it.answers))
}
