part of script

// Its lines are its question's conditions, with each lead-in given by its place in the
// questionnaire.
spec fn is_entry_for(bank: Bank, questionnaire: [Size], entry: Entry) -> Bool {
  question = bank.questions.get(entry.question) else return false
  entry.ask_if.size == question.conditions.size and every i, line in entry.ask_if {
    questionnaire.get(line.entry) == question.conditions[i].lead_in
      and line.answers == question.conditions[i].answers
  }
}

spec fn is_renumbering(bank: Bank, questionnaire: [Size], script: [Entry]) -> Bool {
  script.size == questionnaire.size and every place, entry in script {
    entry.question == questionnaire[place]
      and is_entry_for(bank, questionnaire, entry)
      and every line in entry.ask_if { line.entry < place }
  }
}

proof fn following_is_reaching(
  bank: Bank,
  questionnaire: [Size],
  script: [Entry],
  answers: [Size],
  place: Size,
) {
  require is_renumbering(bank, questionnaire, script) and place < script.size
  claim is_filled_in(script, answers, place) == reaches(bank, answers, script[place].question)
  decreases place

  prove every line in script[place].ask_if {
    is_filled_in(script, answers, line.entry) == reaches(bank, answers, script[line.entry].question)
  } by {
    following_is_reaching(bank, questionnaire, script, answers, line.entry)
  }
}
