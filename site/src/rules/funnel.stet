// How the sample thins out on the way to a question.
import ./clashes { Gate, is_on_the_way }
import ./routing { passes_all }
import ./survey { Survey }

// `left` is how many people pass this gate and all those before it.
pub data Stage { gate: Gate, left: Size }

spec fn gets_through(gates: [Gate], answers: [Size]) -> Bool {
  every gate in gates { gate.condition.accepts(answers) }
}

pub fn stages(survey: Survey, at: Size) -> List<Stage> {
  require at < survey.bank.size()
  claim every gate: Gate {
    result.any(it => it.gate == gate) == is_on_the_way(survey.bank, at, gate)
  }

  claim every i, stage in result {
    stage.left == survey.respondents.count(
      it => gets_through(result.map(each_stage => each_stage.gate)[..=i], it.person.answers)
    )
  }

  // They come in the interview's order, so nobody drops out at an answer that they'd never give.
  claim every i in 1..result.size { result[i - 1].gate.question <= result[i].gate.question }

  // It ends at the number of people who reach the question.
  claim (result.last()?.left else survey.respondents.size) == survey.reach(at)

  gates = clashes.gates_to(survey.bank, at)
  everyone = survey.respondents.map(it => it.person.answers)
  var still_in = copy everyone, found = List<Stage>()
  for done, gate in gates {
    invariant found.size == done and every i, stage in found { stage.gate == gates[i] }
    invariant still_in == everyone.filter(answers => gets_through(gates[..done], answers))
    invariant every i, stage in found {
      stage.left == survey.respondents.count(it => gets_through(gates[..=i], it.person.answers))
    }

    proof one_more_gate(everyone, gates, done)
    still_in.retain(answers => gate.condition.accepts(answers))
    prove still_in == everyone.filter(answers => gets_through(gates[..=done], answers))
    prove still_in.size
      == survey.respondents.count(it => gets_through(gates[..=done], it.person.answers))
    found.push(Stage { gate, left: still_in.size })
  }

  prove found.map(each_stage => each_stage.gate) == gates
  prove every it in survey.respondents {
    gets_through(gates, it.person.answers) == passes_all(survey.bank, it.person.answers, at)
  } by {
    clashes.reaching_is_passing_gates(survey.bank, at, it.person.answers)
    routing.reaching_is_passing_all(survey.bank, it.person.answers, at)
  }

  found
}

// Sifting those who are left by the next gate is the same as sifting everyone by all so far.
proof fn one_more_gate(everyone: [List<Size>], gates: [Gate], done: Size) {
  require done < gates.size
  claim everyone
      .filter(answers => gets_through(gates[..done], answers))
      .filter(answers => gates[done].condition.accepts(answers))
    == everyone.filter(answers => gets_through(gates[..=done], answers))
}
