import ./bank { Condition, Question }
import ./examples { hours, school_job }
import ./interviewer

test "conditions name questions by their numbers in the script, and not in the bank" {
  bank = examples.small_bank()
  expect write(bank, bank, [school_job, hours]) == """
    A question that was skipped passes no condition.

    Q1. AGE (lead-in)
    ASK ALL
    AGE?
      ___ years (0 to 99)

    Q2. JOB (lead-in)
    ASK IF Q1 is 16 years or more
    JOB?
      [ ] Yes
      [ ] No

    Q3. HOURS
    ASK IF Q2 is Yes
    HOURS?
      ___ hours (0 to 80)

    Q4. SCHOOL (lead-in)
    ASK IF Q1 is 5 to 15 years
    SCHOOL?
      [ ] Yes
      [ ] No

    Q5. SCHOOL_JOB
    ASK IF Q2 is Yes
    AND IF Q4 is Yes
    NOBODY COULD REACH THIS. AGE would have to be “16 years or more” (for JOB) and “5 to 15 years” (for SCHOOL).
    SCHOOL_JOB?
      [ ] Yes
      [ ] No

    """
}

test "an interviewer who follows the text asks just those who reach each unknown question" (
  links: List<examples.Link>,
  chosen: List<u8>,
  marked: (u8?, u8?),
) {
  known = [marked.0, marked.1].filter_map(it => it.map(n => Size(n) % examples.tangled_size))
  bank = examples.tangled_bank(links).knowing(known.map(at => "Q{at}"))
  picks: List<Size> = chosen.map(it => Size(it) % examples.tangled_size)
  script = interviewer.read(write(bank, bank, picks))
  for number in 0..243 {
    answers = examples.tangled_answers(Size(number))
    expect interviewer.interview(script, bank, answers) == routing.pull_in(bank, picks)
      .filter(at => examples.gets_to(bank, answers, at) and not known.has(at))
  }
}

test "every condition on a number is worded so that just its answers pass" {
  numbers: List<Size> = [0, 1, 2, 3, 4]
  for bits in 0..32 {
    accepted = numbers.filter(number => (bits >> number) & 1 == 1)
    for answers in [accepted, accepted.reversed(), accepted + accepted] {
      var bank = Bank()
      bank.add(examples.question("PETS", 4, :number(4, "pets"), []))
      bank.add(examples.question("VET", 4, :choices(["A"]), [Condition { lead_in: 0, answers }]))
      script = interviewer.read(write(bank, bank, [1]))
      expect numbers.filter(it => interviewer.interview(script, bank, [it, 0]).has(1)) == accepted
    }
  }
}

test "an untested question is labelled, and a written answer gets a line to write on" {
  var bank = Bank()
  pet = examples.question("PET", 4, :choices(["Cat", "Dog"]), [])
  why = examples.question("WHY", 9, :written, [examples.between(0, 1, 1)])
  for question in [pet, why] { bank.add(Question { ..question, is_own: true }) }
  expect write(bank, bank, [1]) == """
    A question that was skipped passes no condition.

    Q1. PET (lead-in) [Untested]
    ASK ALL
    PET?
      [ ] Cat
      [ ] Dog

    Q2. WHY [Untested]
    ASK IF Q1 is Dog
    WHY?
      ____________________ (written answer)

    """

  script = interviewer.read(write(bank, bank, [1]))
  expect interviewer.interview(script, bank, [0, 0]) == [0]
  expect interviewer.interview(script, bank, [1, 0]) == [0, 1]
}

test "a known question keeps its number, wording, choices and conditions, but isn't asked" {
  bank = examples.small_bank()
  expect write(bank.knowing(["AGE", "JOB"]), bank, [hours]) == """
    A question that was skipped passes no condition.

    Q1. AGE (lead-in)
    DON'T ASK: COPY FROM RECORDS
    AGE?
      ___ years (0 to 99)

    Q2. JOB (lead-in)
    DON'T ASK: COPY FROM RECORDS
    COPY ONLY IF Q1 is 16 years or more
    JOB?
      [ ] Yes
      [ ] No

    Q3. HOURS
    ASK IF Q2 is Yes
    HOURS?
      ___ hours (0 to 80)

    """
}
