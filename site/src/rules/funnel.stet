// How the sample thins out on the way to a question.
import ./clashes { Gate }
import ./survey { Survey }

// `left` is how many people pass this gate and all those before it.
pub data Stage { gate: Gate, left: Size }

pub fn stages(survey: Survey, at: Size) -> List<Stage> {
  var still_in = survey.respondents.map(it => it.person.answers), found = List<Stage>()
  for gate in clashes.gates_to(survey.bank, at) {
    still_in.retain(answers => gate.condition.accepts(answers))
    found.push(Stage { gate, left: still_in.size })
  }

  found
}
