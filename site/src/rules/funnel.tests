import ./examples
import ./survey { Person }

expect stages(examples.small_survey(), examples.mode).map(it => it.left) == [4, 3, 2]
expect stages(examples.small_survey(), examples.age).is_empty()

test "the funnel ends at the question's reach" (links: List<examples.Link>, people: List<u8>) {
  sample = people.map(it => Person { name: "", home: 0, answers: examples.tangled_answers(it) })
  survey = Survey(examples.tangled_bank(links), sample)
  for at in survey.bank.places() {
    expect (stages(survey, at).last()?.left else sample.size) == survey.reach(at)
  }
}
