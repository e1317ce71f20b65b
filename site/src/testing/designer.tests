// What a designer does and sees on the page. All the page tests share these.
import test_tabs { BrowserTab, css, open_tab, wait }

pub data Typed {
  title: Text,
  seconds: Int = 10,
  place: Text = "Last",
  choices: List<(Text, Int)> = [],
}

// A quick second press would be taken for half of a double press.
pub fn press(tab: BrowserTab, label: Str) {
  wait(1s)
  tab.click(label)
}

// Its wording is its title with a question mark. With no choices, it takes a written answer.
pub fn fill(tab: BrowserTab, typed: Typed) {
  press(tab, "Write a question")
  tab.type("Title", typed.title)
  tab.type("Wording", "{typed.title}?")
  tab.type("Seconds to ask", "{typed.seconds}")
  if typed.place != "Last" { tab.type("Place", typed.place) }
  if typed.choices.is_empty() { press(tab, "A written answer") }
  for i, (label, percent) in typed.choices {
    if i >= 2 { press(tab, "Add a choice") }
    tab.type("Choice {i + 1}", label)
    tab.type("Expected % for choice {i + 1}", "{percent}")
  }
}

pub fn write(tab: BrowserTab, typed: Typed) {
  fill(tab, typed)
  press(tab, "Save")
}

// Opens the details of a question that's in the tray.
pub fn inspect(tab: BrowserTab, title: Str) {
  wait(1s)
  tab.click(css(".lines .title", text: title))
}

// Opens the details of the one result that these words find.
pub fn inspect_result(tab: BrowserTab, words: Str) {
  tab.type("Search the bank", words)
  tab.click(css(".results .wording"))
}

// In the details that are open, chooses a lead-in and presses these boxes, but applies nothing.
pub fn start_condition(tab: BrowserTab, lead_in: Str, labels: List<Text>) {
  tab.type("Add a condition on", lead_in)
  for label in labels { tab.click(label) }
}

pub fn apply_condition(tab: BrowserTab, lead_in: Str, labels: List<Text>) {
  start_condition(tab, lead_in, labels)
  press(tab, "Ask only these people")
}

pub fn apply_range(tab: BrowserTab, lead_in: Str, low: Int, high: Int) {
  tab.type("Add a condition on", lead_in)
  tab.type("Minimum", "{low}")
  tab.type("Maximum", "{high}")
  press(tab, "Ask only these people")
}

// Opens a question that's in the tray, applies a condition to it, and closes it again.
pub fn only_if(tab: BrowserTab, title: Str, lead_in: Str, labels: List<Text>) {
  inspect(tab, title)
  apply_condition(tab, lead_in, labels)
  press(tab, "Close")
}

pub fn start_editing(tab: BrowserTab, title: Str) {
  inspect(tab, title)
  press(tab, "Edit")
}

pub fn save_and_close(tab: BrowserTab) {
  press(tab, "Save")
  press(tab, "Close")
}

// Ticks or unticks the box of a question that's in the tray.
pub fn toggle_known(tab: BrowserTab, title: Str) {
  inspect(tab, title)
  press(tab, "Already known")
  press(tab, "Close")
}

// Returns the text of the file.
pub fn download(tab: BrowserTab) -> Text {
  press(tab, "Download the questionnaire")
  tab.downloads().last()?.text() else panic("there's a download")
}

// Weekly hours is picked, and its details are open.
pub fn open_weekly_hours() -> BrowserTab {
  tab = open_tab("/")
  tab.click("Add Weekly hours")
  tab.click("Weekly hours")
  tab
}

// Age takes 960 s over the sample, Main activity 3,258, Place of work 1,332, the way of getting to
// work 1,395 and Weekly hours 1,554. A hundredth of a minute for each household is 60 s.
pub fn open_with_two_picks() -> BrowserTab {
  tab = open_tab("/")
  tab.click("Add Way of getting to work")
  tab.click("Add Weekly hours")
  tab
}

// Has a bicycle leads to Where it is kept if it's Yes.
pub fn open_bicycle_questions() -> BrowserTab {
  tab = open_tab("/")
  write(tab, Typed {
    title: "Has a bicycle",
    seconds: 6,
    place: "After Age",
    choices: [("Yes", 30), ("No", 70)],
  })

  write(tab, Typed { title: "Where it is kept", seconds: 30 })
  only_if(tab, "Where it is kept", "Has a bicycle", ["Yes"])
  tab
}

// It also leads to General health if it's No.
pub fn open_bicycle_study() -> BrowserTab {
  tab = open_bicycle_questions()
  press(tab, "Add General health")
  only_if(tab, "General health", "Has a bicycle", ["No"])
  tab
}

pub fn total(tab: BrowserTab) -> Text {
  [minutes] = tab.texts(css(".headline b")) else panic("one total is shown")
  minutes
}

// The questions in the tray, whether they're picks or lead-ins.
pub fn titles(tab: BrowserTab) -> List<Text> { tab.texts(css(".lines .title")) }

pub fn picks(tab: BrowserTab) -> List<Text> { tab.texts(css(".picked .title")) }

pub fn results(tab: BrowserTab) -> List<Text> { tab.texts(css(".results .way .wanted")) }

// How many reach each question in the tray.
pub fn reaches(tab: BrowserTab) -> List<Int> {
  tab.texts(css(".lines small")).map(it => it.words().list()[2].to_int() else panic("it's a count"))
}

// How many reach the question whose details are open.
pub fn reach(tab: BrowserTab) -> Text? { tab.texts(css(".funnel b")).last() }

// How many in each house are lit, while a question in the tray is pointed at.
pub fn lit_by_house(tab: BrowserTab, title: Str) -> List<Int> {
  tab.hover(css("h1"))
  tab.hover(css(".lines .title", text: title))
  List.filled_by(100, home => tab.count(css("[aria-label='Visit number {home + 1}'] .asked")))
}

// Expects all of the target to be within a window of this size, and uncovered, since pointing at it
// fails where something else is in the way.
pub fn expect_in_sight(tab: BrowserTab, target: Str, width: Int, height: Int) {
  box = tab.bounding_box(target)
  expect box.x >= 0.0 and box.x + box.width <= F64(width)
  expect box.y >= 0.0 and box.y + box.height <= F64(height)
  for x in [4.0, box.width / 2.0, box.width - 4.0] {
    for y in [4.0, box.height - 4.0] { tab.point_at(target, x, y) }
  }
}
