// Runs sample people through a bank, and counts who is asked what and how long that takes. Times
// are whole seconds over the whole sample, so nothing is rounded until it's shown.
import ./bank { Bank }
import ./routing { is_needed, passes_all, reaches }

part survey_lemmas

// `answers` has what they'd say to each question in the bank. `home` numbers their household.
pub data Person { name: Text, home: Size, answers: List<Size> }

// `reached` says, for each question in the bank, whether this person gets to it. They're then asked
// it, unless it's known.
pub data Respondent { person: Person, reached: List<Bool> }

pub type Survey { pub readonly bank: Bank, pub readonly respondents: List<Respondent> }
  claim every it in @respondents {
    it.reached.size == @bank.size()
      and every at, is_reached in it.reached { is_reached == reaches(@bank, it.person.answers, at) }
  }

pub fn Survey.new(bank: Bank, people: [Person]) -> Survey {
  claim result.bank == bank and result.respondents.map(it => it.person) == people

  Survey {
    bank,
    respondents: people.map(person => Respondent {
      person,
      reached: routing.route(bank, person.answers),
    }),
  }
}

// One person hears a question once, if any pick needs it, they reach it and it isn't known, and
// otherwise not at all. It makes no difference how many picks need it.
spec fn time_on(bank: Bank, picks: [Size], person: Person, at: Size) -> Int {
  is_heard = at < bank.size()
    and is_needed(bank, picks, at)
    and reaches(bank, person.answers, at)
    and not bank.questions[at].is_known
  if is_heard { bank.questions[at].seconds } else { 0 }
}

spec fn time_of(bank: Bank, picks: [Size], person: Person) -> Int {
  bank.places().sum(at => time_on(bank, picks, person, at))
}

pub spec fn Survey.time(self, picks: [Size]) -> Int {
  @respondents.sum(it => time_of(@bank, picks, it.person))
}

pub fn Survey.reach(self, at: Size) -> Size {
  require at < @bank.size()
  claim result == @respondents.count(it => passes_all(@bank, it.person.answers, at))

  prove every it in @respondents { it.reached[at] == passes_all(@bank, it.person.answers, at) } by {
    routing.reaching_is_passing_all(@bank, it.person.answers, at)
  }

  @respondents.count(it => it.reached[at])
}

// The time that goes on this one question, without its lead-ins.
pub fn Survey.question_seconds(self, at: Size) -> Int {
  require at < @bank.size()
  claim result == @question_time(at)
  claim if @bank.questions[at].is_known { result == 0 }

  @bank.questions[at].seconds_taken() * @reach(at)
}

spec fn Survey.question_time(self, at: Size) -> Int {
  @respondents.sum(it => if it.hears(@bank, at) { @bank.questions[at].seconds } else { 0 })
}

spec fn Respondent.hears(self, bank: Bank, at: Size) -> Bool {
  @reached.get(at) == true and at < bank.size() and not bank.questions[at].is_known
}

// The time that it takes to put these picks and their lead-ins to the whole sample.
pub fn Survey.total_seconds(self, picks: [Size]) -> Int {
  claim result == @time(picks)

  proof time_by_question(self, picks)
  routing.pull_in(@bank, picks).sum(at => @question_seconds(at))
}

// The part of that which goes on untested questions, whether they're picks or lead-ins.
pub fn Survey.untested_seconds(self, picks: [Size]) -> Int {
  claim result
    == @bank.places()
      .sum(at => if is_needed(@bank, picks, at) and @bank.questions[at].is_untested() {
        @question_time(at)
      } else {
        0
      })

  routing.pull_in(@bank, picks)
    .sum(at => if @bank.questions[at].is_untested() { @question_seconds(at) } else { 0 })
}

// The length of each person's interview, in the order of `respondents`.
pub fn Survey.seconds_by_person(self, picks: [Size]) -> List<Int> {
  claim result.size == @respondents.size
  claim every i, it in @respondents { result[i] == time_of(@bank, picks, it.person) }

  questionnaire = routing.pull_in(@bank, picks)
  var lengths = List<Int>()
  for respondent in @respondents {
    proof filter_sum(
      @bank.places(),
      at => is_needed(@bank, picks, at),
      at => seconds_heard(@bank, respondent, at),
    )
    lengths.push(questionnaire.sum(at => seconds_heard(@bank, respondent, at)))
  }

  lengths
}

fn seconds_heard(bank: Bank, respondent: Respondent, at: Size) -> Int {
  if respondent.reached.get(at) == true and bank.questions.get(at) is some(question) {
    question.seconds_taken()
  } else {
    0
  }
}

// What picking one more question would bring in: itself and its lead-ins, but for those already in.
pub fn Survey.brought_in(self, picks: [Size], candidate: Size) -> List<Size> {
  claim result == @bank.places().filter(at => is_new(@bank, picks, candidate, at))

  already_in = routing.pull_in(@bank, picks)
  way = routing.pull_in(@bank, [candidate])
  prove every at in @bank.places() {
    is_new(@bank, picks, candidate, at) == (way.has(at) and not already_in.has(at))
  }

  @bank.places().filter(at => way.has(at) and not already_in.has(at))
}

spec fn is_new(bank: Bank, picks: [Size], candidate: Size, at: Size) -> Bool {
  routing.needs(bank, candidate, at) and not is_needed(bank, picks, at)
}

pub fn Survey.added_seconds(self, picks: [Size], candidate: Size) -> Int {
  claim result == @time(picks + [candidate]) - @time(picks)

  // Nobody is told that a question saves time, or is charged for one that they're already asking.
  claim result >= 0
  claim if is_needed(@bank, picks, candidate) { result == 0 }

  proof time_grows_by_what_is_new(self, picks, candidate)
  proof nothing_is_new_twice(@bank, picks, candidate)
  @brought_in(picks, candidate).sum(at => @question_seconds(at))
}

// How someone fares: they're asked a wanted question, or hear only lead-ins, or hear nothing.
pub type Outcome = asked | screened_out | left_alone

pub fn Respondent.outcome(self, bank: Bank, wanted: [Size], lead_ins: [Size]) -> Outcome {
  spec is_asked = any at in wanted { @hears(bank, at) }
  claim (result == :asked) == is_asked
  claim (result == :screened_out) == (not is_asked and any at in lead_ins { @hears(bank, at) })

  if @is_asked_any(bank, wanted) { return :asked }
  if @is_asked_any(bank, lead_ins) { :screened_out } else { :left_alone }
}

fn Respondent.is_asked_any(self, bank: Bank, places: [Size]) -> Bool {
  places.any(at => @reached[at] and not bank.questions[at].is_known)
}

// The length of each household's interview, which is its members' interviews one after another.
pub fn Survey.seconds_by_home(self, picks: [Size], home_count: Size) -> List<Int> {
  claim result.size == home_count
  claim every home, seconds in result {
    seconds == @respondents.sum(it => if it.person.home == home {
      time_of(@bank, picks, it.person)
    } else {
      0
    })
  }

  // Nobody's time is lost, or counted in two households.
  claim result.sum() == @time(picks)

  var lengths = List.filled(home_count, 0)
  for i, seconds in @seconds_by_person(picks) { lengths[@respondents[i].person.home] += seconds }
  lengths
}
