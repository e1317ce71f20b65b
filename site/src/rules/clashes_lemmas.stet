part of clashes

proof fn a_clash_stops_everyone(bank: Bank, at: Size, clash: Clash, answers: [Size]) {
  require at < bank.size() and is_to_blame(bank, at, clash)
  claim not reaches(bank, answers, at)

  routing.reaching_is_passing_all(bank, answers, at)
  prove not passes(clash.gates, answers.get(clash.lead_in) else 0)
}

// A clash that names nothing of the designer's would stop everyone in the unnarrowed bank too.
proof fn a_new_clash_is_the_designers(
  bank: Bank,
  unnarrowed: Bank,
  at: Size,
  clash: Clash,
  answers: [Size],
) {
  require is_to_blame(bank, at, clash) and names_what_pulls_it_in(bank, unnarrowed, at, clash)
  claim if reaches(unnarrowed, answers, at) { names_the_designers(unnarrowed, clash) }

  if at < unnarrowed.size() and not names_the_designers(unnarrowed, clash) {
    prove every gate in clash.gates { needs(unnarrowed, at, gate.question) } by {
      a_new_lead_in_is_the_designers(bank, unnarrowed, at, gate.question)
    }

    a_clash_stops_everyone(unnarrowed, at, clash, answers)
  }
}

// A route that the unnarrowed bank doesn't have goes through a condition of the designer's.
proof fn a_new_lead_in_is_the_designers(bank: Bank, unnarrowed: Bank, at: Size, other: Size) {
  require at < unnarrowed.size()
  claim if needs(bank, at, other) and not needs(unnarrowed, at, other) {
    any gate: Gate {
      is_on_the_way(bank, at, gate)
        and gate.is_designers(unnarrowed)
        and needs(bank, gate.condition.lead_in, other)
    }
  }

  decreases at

  if needs(bank, at, other) and not needs(unnarrowed, at, other) {
    spec first = bank.questions[at].conditions.first_where(it => needs(bank, it.lead_in, other))
    if first is some(condition) {
      prove is_on_the_way(bank, at, Gate { question: at, condition })
      a_new_lead_in_is_the_designers(bank, unnarrowed, condition.lead_in, other)
    }
  }
}

pub proof fn reaching_is_passing_gates(bank: Bank, at: Size, answers: [Size]) {
  require at < bank.size()
  claim reaches(bank, answers, at) == every gate: Gate {
    if is_on_the_way(bank, at, gate) { gate.condition.accepts(answers) }
  }

  routing.reaching_is_passing_all(bank, answers, at)
  prove every other, question in bank.questions {
    every condition in question.conditions {
      if needs(bank, at, other) { is_on_the_way(bank, at, Gate { question: other, condition }) }
    }
  }
}

// Whoever passes all the gates before this one reaches its lead-in.
proof fn the_first_closed_gate_is_met(
  bank: Bank,
  at: Size,
  answers: [Size],
  gates: [Gate],
  first: Size,
) {
  require every gate: Gate { gates.has(gate) == is_on_the_way(bank, at, gate) }
  require every later in 0..gates.size {
    every earlier in 0..later { gates[earlier].question <= gates[later].question }
  }

  require first < gates.size and every i in 0..first { gates[i].condition.accepts(answers) }
  claim reaches(bank, answers, gates[first].condition.lead_in)

  spec lead_in = gates[first].condition.lead_in
  routing.lead_ins_are_needed(bank, at, gates[first].question)
  routing.needs_carry_over(bank, at, lead_in)

  // The lead-in's own gates are in the list, and come before this one.
  reaching_is_passing_gates(bank, lead_in, answers)
}
