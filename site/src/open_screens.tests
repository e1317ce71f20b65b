// What's open or has the focus stays with its question, as Undo or another tab moves that, or adds
// and removes others.
import test_tabs { BrowserTab, css, open_tab }
import ./rules/draft { Draft }
import ./rules/examples
import ./rules/own { OwnQuestion }
import ./testing/designer { Typed, inspect, press, start_condition, titles, write }
import ./testing/saves { save_draft }

with test_tabs

const mine = OwnQuestion { ..examples.own_question(1, [20, 30, 50]), after: "AGE" }

fn save_elsewhere(tab: BrowserTab, questions: List<OwnQuestion>, is_heard: Bool = true) {
  save_draft(tab, Draft { picks: ["SIGNAL"], questions }, is_heard: is_heard)
}

fn open_with(questions: List<OwnQuestion>) -> BrowserTab {
  tab = open_tab("/")
  save_elsewhere(tab, questions)
  tab
}

test "open details and a half-made condition stay with their questions" {
  set_time_limit(120s)
  is_added = each(true, false)
  tab = open_with(if is_added { [] } else { [mine] })
  inspect(tab, "Connection for work")
  start_condition(tab, "Born abroad", ["No"])
  save_elsewhere(tab, if is_added { [mine] } else { [] })
  press(tab, "Ask only these people")
  expect tab.texts(css(".picked :is(.title, .only-if)"))
    == ["Connection for work", "Only if Born abroad: No"]
}

test "the focus and the street stay with their question" {
  set_time_limit(120s)
  (button, title) = each(("Add Falls", "Falls"), ("Keep Main activity", "Main activity"))
  tab = open_with([])
  tab.focus(button)
  save_elsewhere(tab, [mine])
  expect tab.is_focused(button) and tab.texts(css(".caption strong")) == [title]
}

type Upset = deleted | moved | choice_removed | written

fn upset(how: Upset) -> List<OwnQuestion> {
  match how {
    :deleted => []
    :moved => [OwnQuestion { ..mine, after: none }]
    :choice_removed => [
      OwnQuestion { ..mine, choices: examples.own_question(1, [0, 50, 50]).choices[1..] },
    ]
    :written => [OwnQuestion { ..mine, choices: [] }]
  }
}

test "a half-made condition isn't applied once its lead-in or its choice has gone" {
  set_time_limit(120s)
  (tab, how, is_heard) = (open_with([mine]), each(Upset.all), each(true, false))
  inspect(tab, "Main activity")
  start_condition(tab, "Mine 1", ["C0"])
  save_elsewhere(tab, upset(how), is_heard: is_heard)
  expect tab.is_visible("Ask only these people") != is_heard
  press(tab, "Keep as a pick")
  expect tab.count(css(".only-if, .left-out")) == 0
  expect tab.is_visible("Another tab has changed that question, so nothing was saved.") != is_heard
}

test "details close when their question is undone, and stay closed when it's redone" {
  set_time_limit(120s)
  tab = open_tab("/")
  write(tab, Typed { title: "Anything else" })
  inspect(tab, "Anything else")
  tab.press("ctrl+z")
  expect tab.count(css("dialog")) == 0 and titles(tab).is_empty()
  tab.press("ctrl+shift+z")
  expect tab.count(css("dialog")) == 0 and titles(tab) == ["Anything else"]
}
