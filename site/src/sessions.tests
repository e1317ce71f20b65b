// Takes the same steps on the page and on the plain model, and compares all that the page shows.
import random { Rng }
import test_tabs { BrowserTab, css, open_tab, wait }
import ./data/library
import ./rules/bank { Condition }
import ./rules/interviewer
import ./rules/survey { Person }
import ./rules/words
import ./testing/designer { download, inspect, picks, press, results, titles, toggle_known, total }
import ./testing/plain { Filter, Tray }

with test_tabs

// These are few and closely linked, so that random steps often meet.
table Subject | code: Str {
  age         | "AGE"
  born        | "BORN"
  activity    | "ACTIVITY"
  hours       | "HOURS"
  more_hours  | "MOREHOURS"
  place       | "PLACE"
  mode        | "MODE"
  school      | "SCHOOL"
  term_job    | "TERMJOB"
}

fn Subject.at(self) -> Size { plain.place_of(@code) }

// The later of narrow's subjects gets a condition on the earlier, from one answer to the other.
type Step =
  | toggle(Subject)
  | narrow(Subject, Subject, u8, u8)
  | drop(u8)
  | toggle_known(Subject)
  | undo
  | redo
  | start_over
  | reload

data Model { tray: Tray = Tray {}, past: List<Tray> = [], future: List<Tray> = [] }

fn Model.change_to(edit self, tray: Tray) {
  if tray == @tray { return }
  @past.push(replace(edit @tray, tray))
  @future.clear()
}

// The model says whether the question is to be found in the tray or among the results.
fn open_details(tab: BrowserTab, tray: Tray, at: Size) {
  if tray.way_to(tray.picks).has(at) {
    inspect(tab, plain.title(at))
  } else {
    press(tab, library.file.bank.questions[at].wording)
  }
}

fn toggled(places: [Size], at: Size) -> List<Size> {
  if places.has(at) { places.filter(it => it != at) } else { places + [at] }
}

fn take_step(tab: BrowserTab, edit model: Model, step: Step) {
  tray = copy model.tray
  match step {
    :toggle(subject) => {
      at = subject.at()
      open_details(tab, tray, at)
      tab.click(css(".details footer button"))
      model.change_to(Tray { ..tray, picks: toggled(tray.picks, at) })
    }
    :narrow(one, other, from, to) => {
      (lead_in, at) = (min(one.at(), other.at()), max(one.at(), other.at()))
      if lead_in == at { return }
      open_details(tab, tray, at)
      had = tray.filters.first_where(it => (it.question, it.condition.lead_in) == (at, lead_in))
      added = Filter { question: at, condition: enter_condition(tab, lead_in, had, from, to) }
      tab.click("Close")
      kept = tray.filters.filter(it => (it.question, it.condition.lead_in) != (at, lead_in))
      model.change_to(Tray { ..tray, filters: kept + [added] })
    }
    :drop(number) => {
      if tray.filters.is_empty() { return }
      dropped = tray.filters[number % tray.filters.size]
      open_details(tab, tray, dropped.question)
      tab.click("Drop the condition on {plain.title(dropped.condition.lead_in)}")
      tab.click("Close")
      model.change_to(Tray { ..tray, filters: tray.filters.filter(it => it != dropped) })
    }
    :toggle_known(subject) => {
      at = subject.at()
      open_details(tab, tray, at)
      expect tab.is_checked("Already known") == tray.known.has(at)
      tab.click("Already known")
      tab.click("Close")
      model.change_to(Tray { ..tray, known: toggled(tray.known, at) })
    }
    :undo => if model.past.pop() is some(earlier) {
      tab.click("Undo")
      model.future.push(replace(edit model.tray, earlier))
    }
    :redo => if model.future.pop() is some(later) {
      tab.click("Redo")
      model.past.push(replace(edit model.tray, later))
    }
    :start_over => if tray != Tray {} {
      tab.click("Start over")
      model.change_to(Tray {})
    }
    :reload => {
      tab.reload()
      model = Model { tray }
    }
  }

  look_away(tab)
}

// The street shows whatever has the pointer or the focus, and a quick second press would be taken
// for half of a double press.
fn look_away(tab: BrowserTab) {
  tab.hover(css("h1"))
  tab.focus("Search the bank")
  wait(1s)
}

// The form has to open on the condition that the question already had about this lead-in, if any.
fn enter_condition(tab: BrowserTab, lead_in: Size, had: Filter?, from: u8, to: u8) -> Condition {
  question = library.file.bank.questions[lead_in]
  ends = [from, to].map(it => Size(it % question.answer_count())).sorted()
  answers = List.filled_by(ends[1] + 1 - ends[0], step => Size(ends[0] + step))
  tab.type("Add a condition on", question.title)
  match question.scale {
    :choices(labels) => for answer, label in labels {
      was_ticked = had?.condition.answers.has(answer) else false
      expect tab.is_checked(label) == was_ticked
      if was_ticked != answers.has(answer) { tab.click(label) }
    }
    :number(highest, _) => {
      expect tab.value("Minimum") == "{had?.condition.answers.first() else 0}"
      expect tab.value("Maximum") == "{had?.condition.answers.last() else highest}"

      // One thumb can't pass the other.
      tab.type("Minimum", "0")
      tab.type("Maximum", "{ends[1]}")
      tab.type("Minimum", "{ends[0]}")
    }
    :written => panic("it can't be a lead-in")
  }

  tab.click("Ask only these people")
  Condition { lead_in, answers }
}

fn compare_tray(tab: BrowserTab, model: Model, people: [Person]) {
  tray = model.tray
  way = tray.way_to(tray.picks)
  expect titles(tab) == way.map(plain.title)
  expect picks(tab) == tray.picks.sorted().map(plain.title)
  expect tab.texts(css(".lines small")).map(it => Text(it.cut_text(" · ").0)) == way.map(
    at => "{if tray.known.has(at) { "Known for" } else { "Asked of" }} {tray.reach(people, at)}"
  )
  expect tab.texts(css(".lines .cost")) == way.map(
    at => plain.minutes(
      people.count(it => tray.asks(it, at)) * library.file.bank.questions[at].seconds
    )
  )
  expect tab.texts(css(".lines li:has(.clash) .title"))
    == way.filter(at => tray.blocks(at)).map(plain.title)
  expect tab.texts(css(".lines li:has(.known) .title"))
    == way.filter(at => tray.known.has(at)).map(plain.title)
  expect tab.count(css(".lines .only-if")) == tray.filters.count(it => way.has(it.question))
  expect total(tab) == plain.minutes(tray.seconds(people).sum())
  expect tab.is_disabled("Undo") == model.past.is_empty()
  expect tab.is_disabled("Redo") == model.future.is_empty()
}

fn compare_results(tab: BrowserTab, tray: Tray, people: [Person]) {
  (way, total) = (tray.way_to(tray.picks), tray.seconds(people).sum())
  rows = library.file.bank.places()
    .filter(at => not way.has(at))
    .map(at => Row {
      at,
      added: Tray { ..tray, picks: tray.picks + [at] }.seconds(people).sum() - total,
      reach: tray.reach(people, at),
    })
    .sorted_by(row => (row.reach == 0, row.added, -row.reach))

  expect results(tab) == rows.map(row => plain.title(row.at))
  expect tab.texts(css(".results .way li"))
    == rows.flat_map(row => tray.way_to([row.at]).map(plain.title))
  expect tab.texts(css(".added")) == rows.map(row => "+{plain.minutes(row.added)}")
  expect tab.texts(css(".reach")) == rows.map(row => "{row.reach}")
  expect tab.texts(css(".results .question:has(.clash) .way .wanted"))
    == rows.filter(row => tray.blocks(row.at)).map(row => plain.title(row.at))
  expect tab.texts(css(".results .question:has(.known) .way .wanted"))
    == rows.filter(row => tray.known.has(row.at)).map(row => plain.title(row.at))
}

data Row { at: Size, added: Int, reach: Int }

fn compare_details(tab: BrowserTab, tray: Tray, people: [Person], at: Size) {
  var left: List<Person> = people, counts: List<Text> = ["{people.size}"]
  for condition in tray.conditions_on_the_way(at) {
    left.retain(person => condition.answers.has(person.answers[condition.lead_in]))
    counts.push("{left.size}")
  }

  open_details(tab, tray, at)
  expect tab.texts(css(".funnel b")) == counts and left.size == tray.reach(people, at)
  expect tab.texts(css(".costs small")).map(it => it.cut(' ').0.to_int() else -1)
    == tray.way_to([at]).map(step => tray.reach(people, step))

  // That's all that it takes if it's in the tray, and otherwise what it would add.
  others: List<Size> = if tray.way_to(tray.picks).has(at) { [] } else { tray.picks }
  seconds = Tray { ..tray, picks: others + [at] }.seconds(people).sum()
    - Tray { ..tray, picks: others }.seconds(people).sum()
  expect tab.texts(css(".sum b")) == ["{plain.minutes(seconds)} min"]
  tab.click("Close")
}

fn compare_street(tab: BrowserTab, tray: Tray, people: [Person], home: Size) {
  way = tray.way_to(tray.picks)
  look_away(tab)
  expect tab.count(css(".person.asked"))
    == people.count(person => tray.picks.any(at => tray.asks(person, at)))
  expect tab.count(css(".person.left_alone"))
    == people.count(person => not way.any(at => tray.asks(person, at)))

  members = people.filter(it => it.home == home)
  seconds = tray.seconds(members)
  tab.click("Visit number {home + 1}")
  expect tab.is_visible("Your tray takes {words.duration(seconds.sum())} here.")
  expect tab.texts(css(".members .length")) == seconds.map(words.duration)
  expect tab.texts(css(".members .skipped del"))
    == members.flat_map(person => way.filter(at => not tray.gets_to(person, at)).map(plain.title))
  expect tab.count(css(".members .heard"))
    == members.sum(person => way.count(at => tray.asks(person, at)))
  expect tab.count(css(".members .copied"))
    == way.filter(at => tray.known.has(at)).sum(at => tray.reach(members, at))
  tab.click("Close")
}

fn compare_script(tab: BrowserTab, tray: Tray, people: [Person]) {
  way = tray.way_to(tray.picks)
  text = download(tab)
  expect text.contains("It takes {plain.minutes(tray.seconds(people).sum())} min")
  script = interviewer.read(text)
  expect people.map(person => interviewer.interview(script, library.file.bank, person.answers))
    == people.map(person => way.filter(at => tray.asks(person, at)))
}

fn play(steps: [Step], home: Size) {
  (tab, people) = (open_tab("/"), library.people())
  var model = Model {}
  for step in steps {
    take_step(tab, edit model, step)
    compare_tray(tab, model, people)
  }

  tray = model.tray
  compare_results(tab, tray, people)
  for at in Set.of(tray.filters.map(it => it.question) + tray.known) {
    compare_details(tab, tray, people, at)
  }

  if tray.picks.is_empty() { return }
  compare_street(tab, tray, people, home)
  compare_script(tab, tray, people)
}

test "the page agrees with the plain model when the designer's conditions build on each other" {
  set_time_limit(120s)
  play(
    [
      :toggle(:mode),
      :toggle(:more_hours),
      :narrow(:activity, :age, 25, 47),
      :narrow(:place, :born, 1, 1),
      :narrow(:mode, :hours, 30, 80),
      :reload,
      :narrow(:school, :born, 0, 0),
      :narrow(:mode, :activity, 1, 1),
      :narrow(:mode, :activity, 0, 1),
    ],
    66,
  )
}

test "the page agrees with the plain model through clashes, drops and undoing" {
  set_time_limit(120s)
  play(
    [
      :toggle(:mode),
      :narrow(:place, :activity, 2, 4),
      :narrow(:place, :age, 30, 60),
      :narrow(:hours, :age, 0, 15),
      :toggle(:activity),
      :drop(0),
      :start_over,
      :undo,
      :undo,
      :redo,
      :narrow(:place, :age, 46, 99),
      :toggle(:activity),
    ],
    66,
  )
}

test "the page agrees with the plain model when known questions have conditions, or lead to them" {
  set_time_limit(120s)
  play(
    [
      :toggle_known(:age),
      :toggle(:mode),
      :toggle_known(:activity),
      :narrow(:activity, :age, 25, 47),
      :toggle_known(:born),
      :narrow(:place, :born, 1, 1),
      :toggle_known(:hours),
      :toggle(:activity),
      :toggle_known(:age),
      :start_over,
      :undo,
    ],
    66,
  )
}

fn draw_step(edit rng: Rng) -> Step {
  [one, other] = rng.sample(Subject.all, 2) else panic("there are two")
  match rng.below(19) {
    0..4 => :toggle(one)
    4..10 => :narrow(one, other, u8(rng.below(100)), u8(rng.below(100)))
    10 => :drop(u8(rng.below(100)))
    11 | 12 => :undo
    13 => :redo
    14 => :start_over
    15..18 => :toggle_known(one)
    else => :reload
  }
}

// A session takes seconds, which is too long for the 200 that a test with parameters would get.
test "the page agrees with the plain model after random steps" {
  set_time_limit(240s)
  var rng = random.new(each(0..6))
  steps = List.filled_by(17, _ => draw_step(edit rng))
  play(steps, Size(rng.below(100)))
}
