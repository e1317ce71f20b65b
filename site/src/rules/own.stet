// The questions that a designer writes, and how they join the bank's and its sample.
import ./bank { Bank, Question, Seconds, shifted }
import ./shares { Percent }
import ./survey { Person }

pub const max_questions = 50
pub const min_choices = 2
pub const max_choices = 12

// Its id stays the same when it's renamed.
pub data Choice { id: Size, label: Text, percent: Percent }

// A question with a written answer has none.
pub type Choices = List<Choice> where it.is_empty() or is_full_set(it)

fn is_full_set(choices: [Choice]) -> Bool {
  min_choices <= choices.size <= max_choices
    and choices.sum(it => Int(it.percent)) == 100
    and choices.all(one => choices.count(it => it.id == one.id or it.label == one.label) == 1)
}

// `after` is the code of the bank's question that it follows, or none if it follows them all. Those
// that share an `after` come in the order of their list.
pub data OwnQuestion {
  id: Size,
  title: Text,
  topic: Text,
  wording: Text,
  seconds: Seconds,
  choices: Choices,
  after: Text? = none,
}

pub type OwnQuestions = List<OwnQuestion> where it.size <= max_questions and has_distinct_ids(it)

fn has_distinct_ids(questions: [OwnQuestion]) -> Bool {
  questions.all(one => questions.count(it => it.id == one.id) == 1)
}

// No code in the bank's file can have a space in it.
pub const code_prefix = "own "

pub fn code_of(id: Size) -> Text { "{code_prefix}{id}" }

pub fn OwnQuestion.code(self) -> Text { code_of(@id) }

pub fn OwnQuestion.question(self) -> Question {
  Question {
    code: @code(),
    title: @title,
    topic: @topic,
    wording: @wording,
    seconds: @seconds,
    scale: if @choices.is_empty() { :written } else { :choices(@choices.map(it => it.label)) },
    is_own: true,
  }
}

// What each of this many people would say.
fn OwnQuestion.answers(self, people: Size) -> List<Size> {
  claim result.size == people
  claim @choices.is_empty() or result == shares.scatter(@choices.map(it => it.percent), people, @id)

  if @choices.is_empty() { return List.filled(people, Size(0)) }
  shares.scatter(@choices.map(it => it.percent), people, @id)
}

// Two banks have the same question, though its lead-ins may be at other places.
spec fn is_same_question(one: Bank, question: Question, other: Bank, moved: Question) -> Bool {
  moved == Question { ..question, conditions: moved.conditions }
    and moved.conditions.size == question.conditions.size
    and every i, it in question.conditions {
      moved.conditions[i].answers == it.answers
        and other.questions.get(moved.conditions[i].lead_in)?.code
          == one.questions.get(it.lead_in)?.code
    }
}

spec fn comes_from(bank: Bank, own: [OwnQuestion], whole: Bank, question: Question) -> Bool {
  (any it in own { question == it.question() })
    or any it in bank.questions { is_same_question(bank, it, whole, question) }
}

// Returns the bank with the designer's questions in their places.
pub fn merged(bank: Bank, own: [OwnQuestion]) -> Bank {
  claim result.size() == bank.size() + own.size
  claim every question in own { result.questions.has(question.question()) }
  claim every question in bank.questions {
    any it in result.questions { is_same_question(bank, question, result, it) }
  }

  claim every it in result.questions { comes_from(bank, own, result, it) }

  claim every later, question in own {
    every earlier in 0..later { own[earlier].code() != question.code() }
  }

  var whole = copy bank
  for done, question in own {
    invariant every it in whole.questions { comes_from(bank, own, whole, it) }

    // Those that are in already keep their codes, so a second with one of them would be refused.
    invariant every it in own[..done] { whole.questions.has(it.question()) }
    invariant every later in 0..done {
      every earlier in 0..later { own[earlier].code() != own[later].code() }
    }

    spec before = whole
    gap = gap_for(whole, question)
    whole.insert(gap, question.question()) catch _ { panic("it has its own code and labels") }

    prove every at, it in before.questions {
      every source in bank.questions {
        if is_same_question(bank, source, before, it) {
          is_same_question(bank, source, whole, whole.questions[shifted(at, gap)])
        }
      }
    }

    prove every at, _ in before.questions {
      comes_from(bank, own, whole, whole.questions[shifted(at, gap)])
    }
  }

  whole
}

fn gap_for(whole: Bank, question: OwnQuestion) -> Size {
  leader = whole.questions.find_where(it => it.code == question.after) else return whole.size()
  rest = whole.questions[leader + 1..]
  leader + 1 + (rest.find_where(it => not it.is_own) else rest.size)
}

// Returns the bank's sample, with an answer to each question of the merged bank.
pub fn answering(bank: Bank, own: [OwnQuestion], people: [Person]) -> List<Person> {
  claim result.size == people.size and every i, person in result {
    person == Person { ..people[i], answers: person.answers }
      and person.answers.size == merged(bank, own).size()
  }

  // Everyone answers the bank's questions as they did, and one of the designer's by nothing but its
  // id and its percentages.
  claim every at, question in merged(bank, own).questions {
    every i, person in result {
      if bank.find(question.code) is some(place) {
        person.answers[at] == people[i].answers[place]
      } else {
        any it in own {
          it.code() == question.code and person.answers[at] == it.answers(people.size)[i]
        }
      }
    }
  }

  columns = merged(bank, own).questions.map(it => answers_to(bank, own, people, it.code))
  List.filled_by(people.size, i => Person { ..people[i], answers: columns.map(it => it[i]) })
}

fn answers_to(bank: Bank, own: [OwnQuestion], people: [Person], code: Str) -> List<Size> {
  if bank.find(code) is some(at) { return people.map(it => it.answers[at]) }
  question = own.first_where(it => it.code() == code) else panic("it's the designer's")
  question.answers(people.size)
}

// Where to put a question: at the end, or directly after the one with this code.
pub type Place = last | after(Text)

// Returns the others with this question among them, or none if there's no such place.
pub fn placed(
  bank: Bank,
  others: [OwnQuestion],
  question: OwnQuestion,
  place: Place,
) -> List<OwnQuestion>? {
  claim if result is some(all) {
    all.filter(it => it.id != question.id) == others.filter(it => it.id != question.id)
      and all.size == others.size + 1
      and any it in all { it == OwnQuestion { ..question, after: it.after } }
  }

  (gap, after) = try slot_for(bank, others, place)
  others[..gap] + [OwnQuestion { ..question, after }] + others[gap..]
}

// This keeps the list in the interview's order, which outlasts the bank's questions.
fn slot_for(bank: Bank, others: [OwnQuestion], place: Place) -> (Size, Text?)? {
  :after(code) = place else return (others.size, none)
  if others.find_where(it => it.code() == code) is some(i) { return (i + 1, others[i].after) }
  at = try bank.find(code)
  (others.find_where(it => it.rank(bank) >= at) else others.size, code)
}

// Whether the bank no longer has the question that it came after.
pub fn OwnQuestion.is_adrift(self, bank: Bank) -> Bool {
  @after is some(code) and bank.find(code) is none
}

// The place of the bank's question that it follows. One that's adrift goes after all the rest.
pub fn OwnQuestion.rank(self, bank: Bank) -> Int {
  code = @after else return bank.size()
  bank.find(code) else (bank.size() + 1)
}
