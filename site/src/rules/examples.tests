// Banks for the rules' tests: one that's small enough to work through by hand, and tangled ones
// that are built from generated values.
import ./bank { Bank, Condition, Question, Scale, Seconds }
import ./own { Choice, OwnQuestion }
import ./question_form { QuestionForm, Row }
import ./shares { Percent }
import ./survey { Person, Survey }

pub const age: Size = 0
pub const job: Size = 1
pub const place: Size = 2
pub const mode: Size = 3
pub const hours: Size = 4
pub const school: Size = 5
pub const school_job: Size = 6

pub const yes: Size = 0
pub const no: Size = 1

pub fn question(
  code: Str,
  seconds: Seconds,
  scale: Scale,
  conditions: List<Condition>,
) -> Question {
  Question { code, title: code, topic: "Test", wording: "{code}?", seconds, scale, conditions }
}

// Its choices are labelled C0, C1 and so on. With no percentages, it takes a written answer.
pub fn own_question(id: Size, percents: [Percent]) -> OwnQuestion {
  OwnQuestion {
    id,
    title: "Mine {id}",
    topic: "Test",
    wording: "Mine {id}?",
    seconds: 10,
    choices: List.filled_by(percents.size, i => Choice {
      id: i,
      label: "C{i}",
      percent: percents[i],
    }),
  }
}

pub fn form(title: Str, choices: List<(Text, Int)>) -> QuestionForm {
  QuestionForm {
    title,
    wording: "{title}?",
    topic: "Test",
    seconds: "10",
    rows: List.filled_by(choices.size, i => Row {
      number: i,
      label: choices[i].0,
      percent: "{choices[i].1}",
    }),
  }
}

pub fn between(lead_in: Size, low: Size, high: Size) -> Condition {
  Condition.between(lead_in, low, high)
}

pub fn small_bank() -> Bank {
  yes_no = Scale.choices(["Yes", "No"])
  var bank = Bank()
  bank.add(question("AGE", 4, :number(99, "years"), []))
  bank.add(question("JOB", 10, yes_no, [between(age, 16, 99)]))
  bank.add(question("PLACE", 6, yes_no, [between(job, yes, yes)]))
  bank.add(question("MODE", 20, :choices(["Car", "Bus", "Foot"]), [between(place, yes, yes)]))
  bank.add(question("HOURS", 8, :number(80, "hours"), [between(job, yes, yes)]))
  bank.add(question("SCHOOL", 5, yes_no, [between(age, 5, 15)]))
  bank.add(question("SCHOOL_JOB", 7, yes_no, [between(job, yes, yes), between(school, yes, yes)]))
  bank
}

// Ada and Dev travel to work, Ben works from home, and Eve has no job. Cy and Fay are children,
// whose answers about work would pass if anyone asked them.
pub fn small_survey(known: List<Text> = []) -> Survey {
  Survey(small_bank().knowing(known), [
    Person { name: "Ada", home: 0, answers: [40, yes, yes, 0, 38, no, no] },
    Person { name: "Ben", home: 0, answers: [42, yes, no, 0, 20, no, no] },
    Person { name: "Fay", home: 0, answers: [3, yes, yes, 0, 0, yes, no] },
    Person { name: "Dev", home: 1, answers: [16, yes, yes, 1, 8, yes, no] },
    Person { name: "Eve", home: 1, answers: [70, no, yes, 0, 0, no, no] },
    Person { name: "Cy", home: 1, answers: [15, yes, yes, 2, 4, yes, yes] },
  ])
}

// A generated condition, which `tangled_bank` wraps round until it fits.
pub data Link { question: u8, lead_in: u8, answer_bits: u8 }

pub const tangled_size = 5

// Five questions with three answers each, so that a test can try all 243 ways to answer them.
pub fn tangled_bank(links: [Link]) -> Bank {
  var bank = Bank()
  for at in 0..tangled_size {
    on_it = links.filter(link => link.question % (tangled_size - 1) + 1 == at)
    conditions = on_it.map(link => Condition {
      lead_in: Size(link.lead_in) % at,
      answers: [Size(0), 1, 2].filter(answer => ((link.answer_bits % 7 + 1) >> answer) & 1 == 1),
    })

    bank.add(question("Q{at}", 3 + 7 * at, :choices(["A", "B", "C"]), conditions))
  }

  bank
}

pub fn tangled_answers(number: Size) -> List<Size> {
  List.filled_by(tangled_size, at => number / 3.pow(at) % 3)
}

// A slow and plain way to tell whether someone reaches a question, which follows each route back by
// itself.
pub fn gets_to(bank: Bank, answers: [Size], at: Size) -> Bool {
  for condition in bank.questions[at].conditions {
    if not condition.answers.has(answers[condition.lead_in]) { return false }
    if not gets_to(bank, answers, condition.lead_in) { return false }
  }

  true
}
