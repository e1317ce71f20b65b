// Whether anyone at all could reach a question, and if not, which conditions are to blame.
//
// Everything on the way to a question has to be passed, and each condition is about one answer. So
// a question is out of reach just when, for some lead-in, no one answer passes all the conditions.
import ./bank { Bank, Condition }
import ./routing { needs, passes_all, reaches }

part clashes_lemmas

// A condition on the way to a question, and the question that it stands in front of.
pub data Gate { question: Size, condition: Condition }

// Whether it's the designer's, and so theirs to drop. One that only repeats a condition of the
// unnarrowed bank's isn't, since that would still be there.
pub fn Gate.is_designers(self, unnarrowed: Bank) -> Bool {
  not (unnarrowed.questions.get(@question) is some(question)
    and question.conditions.has(@condition))
}

// Conditions on one lead-in that no answer passes together. Some may be on the way only because of
// the designer's conditions, which are then in `pulled_in_by`.
pub data Clash { lead_in: Size, gates: List<Gate>, pulled_in_by: List<Gate> = [] }

// Either the answers of someone who would reach it, or the reasons why there's no such person.
pub type Verdict = open(example: List<Size>) | blocked(clashes: List<Clash>)

pub spec fn is_on_the_way(bank: Bank, at: Size, gate: Gate) -> Bool {
  gate.question < bank.size()
    and needs(bank, at, gate.question)
    and bank.questions[gate.question].conditions.has(gate.condition)
}

spec fn can_pass(gates: [Gate]) -> Bool {
  any answer: Size {
    every gate in gates { gate.condition.answers.has(answer) }
  }
}

// Take away any one of these gates, and some answer passes the rest.
spec fn has_none_spare(gates: [Gate]) -> Bool {
  every i in 0..gates.size { can_pass(gates.without(i)) }
}

// The conditions that are blamed are on the way, are about one answer, and really do clash. Each
// one is needed for that.
spec fn is_to_blame(bank: Bank, at: Size, clash: Clash) -> Bool {
  not can_pass(clash.gates) and has_none_spare(clash.gates) and every gate in clash.gates {
    is_on_the_way(bank, at, gate) and gate.condition.lead_in == clash.lead_in
  }
}

// This gate is the designer's, and leads back to a question that one of these gates is on, and that
// the bank's conditions alone wouldn't pull in.
spec fn pulls_in(bank: Bank, unnarrowed: Bank, at: Size, gate: Gate, clashing: [Gate]) -> Bool {
  is_on_the_way(bank, at, gate) and gate.is_designers(unnarrowed) and any it in clashing {
    needs(bank, gate.condition.lead_in, it.question) and not needs(unnarrowed, at, it.question)
  }
}

spec fn names_what_pulls_it_in(bank: Bank, unnarrowed: Bank, at: Size, clash: Clash) -> Bool {
  every gate: Gate {
    clash.pulled_in_by.has(gate) == pulls_in(bank, unnarrowed, at, gate, clash.gates)
  }
}

spec fn names_the_designers(unnarrowed: Bank, clash: Clash) -> Bool {
  not (are_all_the_banks(unnarrowed, clash.gates)
    and are_all_the_banks(unnarrowed, clash.pulled_in_by))
}

// A clash says either that this gate is for the designer to drop, or that there's nothing of theirs
// to drop in it.
spec fn is_accounted_for(unnarrowed: Bank, clashes: [Clash], gate: Gate) -> Bool {
  any clash in clashes {
    clash.gates.has(gate)
      and (gate.is_designers(unnarrowed) or are_all_the_banks(unnarrowed, clash.gates))
  }
}

spec fn are_all_the_banks(unnarrowed: Bank, gates: [Gate]) -> Bool {
  every gate in gates { not gate.is_designers(unnarrowed) }
}

// These answers would reach the question, but for the conditions that are accounted for.
spec fn passes_the_rest(
  bank: Bank,
  unnarrowed: Bank,
  at: Size,
  clashes: [Clash],
  answers: [Size],
) -> Bool {
  bank.offers(answers) and every gate: Gate {
    if is_on_the_way(bank, at, gate) {
      is_accounted_for(unnarrowed, clashes, gate) or gate.condition.accepts(answers)
    }
  }
}

// Looks for an answer to each question in turn that passes all the conditions about it.
// `unnarrowed` is the bank without the designer's conditions.
pub fn judge(bank: Bank, unnarrowed: Bank, at: Size) -> Verdict {
  require at < bank.size()
  claim if result is :open(example) { reaches(bank, example, at) and bank.offers(example) }
  claim if result is :blocked(_) {
    every answers: List<Size> { not reaches(bank, answers, at) }
  }

  claim if result is :blocked(clashes) {
    not clashes.is_empty() and every clash in clashes { is_to_blame(bank, at, clash) }
  }

  // Nobody drops all that's shown as theirs and finds the question still blocked, unless they were
  // also shown a clash among the bank's conditions alone.
  claim if result is :blocked(clashes) {
    any answers: List<Size> { passes_the_rest(bank, unnarrowed, at, clashes, answers) }
  }

  claim if result is :blocked(clashes) {
    every clash in clashes { names_what_pulls_it_in(bank, unnarrowed, at, clash) }
  }

  // If someone could reach it in the unnarrowed bank, each clash names a condition of the
  // designer's.
  claim if result is :blocked(clashes) {
    every answers: List<Size> {
      every clash in clashes {
        if reaches(unnarrowed, answers, at) { names_the_designers(unnarrowed, clash) }
      }
    }
  }

  gates = gates_to(bank, at)
  var example = List<Size>(), clashes = List<Clash>()
  for lead_in in 0..bank.size() {
    invariant example.size == lead_in
    invariant every i, answer in example { answer < bank.questions[i].answer_count() }
    invariant every gate in gates {
      if gate.condition.lead_in < lead_in {
        is_accounted_for(unnarrowed, clashes, gate) or gate.condition.accepts(example)
      }
    }

    about_it = gates.filter(gate => gate.condition.lead_in == lead_in)
    prove every gate in about_it {
      every answer in gate.condition.answers { answer < bank.questions[lead_in].answer_count() }
    } by {
      prove is_on_the_way(bank, at, gate)
    }

    (answer, found) = untangle(unnarrowed, lead_in, about_it)
    example.push(answer)
    clashes.append(found)
  }

  prove passes_the_rest(bank, unnarrowed, at, clashes, example)

  if clashes.is_empty() {
    prove every other, question in bank.questions {
      every condition in question.conditions {
        if needs(bank, at, other) { gates.has(Gate { question: other, condition }) }
      }
    }

    proof routing.reaching_is_passing_all(bank, example, at)
    return :open(example)
  }

  prove every answers: List<Size> { not reaches(bank, answers, at) } by {
    a_clash_stops_everyone(bank, at, clashes[0], answers)
  }

  :blocked(with_what_pulls_in(bank, unnarrowed, at, clashes))
}

fn with_what_pulls_in(bank: Bank, unnarrowed: Bank, at: Size, clashes: [Clash]) -> List<Clash> {
  proved require every clash in clashes { is_to_blame(bank, at, clash) }
  claim result.size == clashes.size and every i, clash in result { clash.gates == clashes[i].gates }
  claim every clash in result {
    is_to_blame(bank, at, clash) and names_what_pulls_it_in(bank, unnarrowed, at, clash)
  }

  claim every answers: List<Size> {
    every clash in result {
      if reaches(unnarrowed, answers, at) { names_the_designers(unnarrowed, clash) }
    }
  }

  pulls = pulls_on_the_way(bank, unnarrowed, at)
  explained = clashes.map(clash => Clash { ..clash, pulled_in_by: pulling_in(pulls, clash.gates) })
  prove every answers: List<Size> {
    every clash in explained {
      if reaches(unnarrowed, answers, at) { names_the_designers(unnarrowed, clash) }
    }
  } by {
    a_new_clash_is_the_designers(bank, unnarrowed, at, clash, answers)
  }

  explained
}

// A condition of the designer's, and the lead-ins behind it that the bank alone wouldn't pull in.
data Pull { gate: Gate, lead_ins: List<Size> }

fn pulls_on_the_way(bank: Bank, unnarrowed: Bank, at: Size) -> List<Pull> {
  claim every gate: Gate {
    (any pull in result { pull.gate == gate })
      == (is_on_the_way(bank, at, gate) and gate.is_designers(unnarrowed))
  }

  claim every pull in result {
    every other: Size {
      pull.lead_ins.has(other)
        == (needs(bank, pull.gate.condition.lead_in, other) and not needs(unnarrowed, at, other))
    }
  }

  usual_way = routing.pull_in(unnarrowed, [at])
  gates_to(bank, at).filter(gate => gate.is_designers(unnarrowed)).map(gate => Pull {
    gate,
    lead_ins: routing.pull_in(bank, [gate.condition.lead_in]).filter(it => not usual_way.has(it)),
  })
}

fn pulling_in(pulls: [Pull], clashing: [Gate]) -> List<Gate> {
  claim every gate: Gate {
    result.has(gate) == any pull in pulls {
      pull.gate == gate and any it in clashing { pull.lead_ins.has(it.question) }
    }
  }

  pulls.filter(pull => clashing.any(it => pull.lead_ins.has(it.question))).map(pull => pull.gate)
}

// Returns every condition on the way to a question, in the order that an interview meets them.
pub fn gates_to(bank: Bank, at: Size) -> List<Gate> {
  claim every gate: Gate { result.has(gate) == is_on_the_way(bank, at, gate) }
  claim every later in 0..result.size {
    every earlier in 0..later { result[earlier].question <= result[later].question }
  }

  way = routing.pull_in(bank, [at])
  var gates = List<Gate>()
  for done, question in way {
    invariant every gate: Gate {
      gates.has(gate)
        == (way[..done].has(gate.question)
          and bank.questions[gate.question].conditions.has(gate.condition))
    }

    gates.append(gates_of(bank, question))
  }

  gates
}

fn gates_of(bank: Bank, question: Size) -> List<Gate> {
  require question < bank.size()
  claim every gate: Gate {
    result.has(gate)
      == (gate.question == question and bank.questions[question].conditions.has(gate.condition))
  }

  bank.questions[question].conditions.map(condition => Gate { question, condition })
}

fn passes(gates: [Gate], answer: Size) -> Bool {
  gates.all(gate => gate.condition.answers.has(answer))
}

// Returns an answer that passes all these gates, which are about one lead-in.
fn passing_answer(gates: [Gate]) -> Size? {
  claim if result is some(answer) { passes(gates, answer) } else { not can_pass(gates) }
  claim if result is some(answer) {
    if gates.is_empty() { answer == 0 } else { gates[0].condition.answers.has(answer) }
  }

  first = gates.first() else return 0
  first.condition.answers.first_where(answer => passes(gates, answer))
}

// Returns the clashes among these gates, which are about one lead-in, and an answer that passes all
// those that aren't named. Each gate that clashes with those before it is reported and set aside.
fn untangle(unnarrowed: Bank, lead_in: Size, gates: [Gate]) -> (Size, List<Clash>) {
  claim result.0 == 0 or any gate in gates { gate.condition.answers.has(result.0) }
  claim every gate in gates {
    is_accounted_for(unnarrowed, result.1, gate) or gate.condition.answers.has(result.0)
  }

  claim every clash in result.1 { is_clash_among(lead_in, gates, clash) }

  if passing_answer(gates) is some(answer) { return (answer, []) }

  // The bank's go first, so that they're never set aside to make room for the designer's.
  fixed = gates.filter(gate => not gate.is_designers(unnarrowed))
  in_turn = copy fixed + gates.filter(gate => gate.is_designers(unnarrowed))
  var answer: Size = 0, passed = List<Gate>(), clashes = List<Clash>()
  for done, gate in in_turn {
    invariant if done <= fixed.size {
      are_all_the_banks(unnarrowed, passed)
        and every it in clashes { are_all_the_banks(unnarrowed, it.gates) }
    }

    invariant answer == 0 or any it in gates { it.condition.answers.has(answer) }
    invariant passes(passed, answer) and every it in passed { gates.has(it) }
    invariant every it in in_turn[..done] {
      is_accounted_for(unnarrowed, clashes, it) or passed.has(it)
    }

    if clashes.any(it => it.gates.has(gate)) { continue }
    together = copy passed + [gate]
    match passing_answer(together) {
      some(passing) => (answer, passed) = (passing, together)
      none => clashes.push(Clash { lead_in, gates: without_bystanders(together) })
    }
  }

  (answer, clashes)
}

spec fn is_clash_among(lead_in: Size, gates: [Gate], clash: Clash) -> Bool {
  clash.lead_in == lead_in
    and not can_pass(clash.gates)
    and has_none_spare(clash.gates)
    and every gate in clash.gates { gates.has(gate) }
}

// Leaves out each gate that the rest clash without, so that only the culprits are shown.
fn without_bystanders(gates: [Gate]) -> List<Gate> {
  proved require not can_pass(gates)
  claim not can_pass(result) and has_none_spare(result)
  claim every gate in result { gates.has(gate) }

  var kept = List<Gate>()
  for done, gate in gates {
    invariant not can_pass(kept + gates[done..])
    invariant every i in 0..kept.size { can_pass(kept.without(i) + gates[done..]) }

    if passing_answer(copy kept + gates[done + 1..]) is not none { kept.push(gate) }
  }

  kept
}

// Returns the first condition on the way that these answers fail, which is why they skip a
// question.
pub fn first_closed_gate(bank: Bank, at: Size, answers: [Size]) -> Gate? {
  require at < bank.size()
  claim (result is none) == reaches(bank, answers, at)

  // A skip is put down to an answer that fails, and that this person really gave.
  claim if result is some(gate) {
    is_on_the_way(bank, at, gate)
      and not gate.condition.accepts(answers)
      and reaches(bank, answers, gate.condition.lead_in)
  }

  gates = gates_to(bank, at)
  proof reaching_is_passing_gates(bank, at, answers)
  first = gates.find_where(gate => not gate.condition.accepts(answers)) else return none
  proof the_first_closed_gate_is_met(bank, at, answers, gates, first)
  gates[first]
}
