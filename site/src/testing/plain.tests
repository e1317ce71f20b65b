// A slow and plain way to work out the page's figures, for the page tests to compare with. It
// interviews each person in turn, and shares no code with the rules.
import ../data/library
import ../rules/bank { Condition }
import ../rules/survey { Person }

pub fn place_of(code: Str) -> Size {
  library.file.bank.find(code) else panic("{code} is in the bank")
}

pub fn title(at: Size) -> Text { library.file.bank.questions[at].title }

// A condition of the designer's.
pub data Filter { question: Size, condition: Condition }

pub data Tray { picks: List<Size> = [], filters: List<Filter> = [], known: List<Size> = [] }

fn Tray.conditions(self, at: Size) -> List<Condition> {
  library.file.bank.questions[at].conditions
    + @filters.filter(it => it.question == at).map(it => it.condition)
}

// These questions and all their lead-ins, in the bank's order.
pub fn Tray.way_to(self, wanted: [Size]) -> List<Size> {
  var way = List<Size>(), waiting: List<Size> = wanted
  while waiting.pop() is some(at) {
    if way.has(at) { continue }
    way.push(at)
    waiting.append(@conditions(at).map(it => it.lead_in))
  }

  way.sorted()
}

pub fn Tray.conditions_on_the_way(self, at: Size) -> List<Condition> {
  @way_to([at]).flat_map(step => @conditions(step))
}

pub fn Tray.gets_to(self, person: Person, at: Size) -> Bool {
  for condition in @conditions(at) {
    if not condition.answers.has(person.answers[condition.lead_in]) { return false }
    if not @gets_to(person, condition.lead_in) { return false }
  }

  true
}

pub fn Tray.asks(self, person: Person, at: Size) -> Bool {
  not @known.has(at) and @gets_to(person, at)
}

pub fn Tray.reach(self, people: [Person], at: Size) -> Int {
  people.count(person => @gets_to(person, at))
}

// The seconds that each of these people spends on the picks and their lead-ins.
pub fn Tray.seconds(self, people: [Person]) -> List<Int> {
  needed = @way_to(@picks)
  people.map(
    person => needed
      .filter(at => @asks(person, at))
      .sum(at => Int(library.file.bank.questions[at].seconds))
  )
}

// Whether some condition on the way has no answer that the others on its lead-in accept too.
pub fn Tray.blocks(self, at: Size) -> Bool {
  all = @conditions_on_the_way(at)
  all.any(condition => {
    rivals = all.filter(it => it.lead_in == condition.lead_in)
    not condition.answers.any(answer => rivals.all(it => it.answers.has(answer)))
  })
}

// Over a hundred households, 60 s is a hundredth of a minute for each.
pub fn minutes(seconds: Int) -> Text {
  if 0 < seconds < 30 { "<0.01" } else { (F64((seconds + 30) / 60) / 100.0).to_fixed(2) }
}
