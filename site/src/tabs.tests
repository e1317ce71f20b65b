// The tray is saved, and shared between tabs. Each way to change it is tried while another tab
// changes it too.
import test_tabs { BrowserTab, css, open_tab, wait }
import ./rules/draft { Draft }
import ./rules/filter { Filter }
import ./testing/designer {
  Typed, apply_condition, inspect, open_bicycle_study, open_with_two_picks, picks, press,
  save_and_close, start_editing, titles, total, write,
}
import ./testing/saves { save_draft, save_text, saved_draft, saved_text }

with test_tabs

type Change = add | keep | remove | narrow | drop | mark | start_over | budget | undo | redo

fn make(tab: BrowserTab, change: Change) {
  match change {
    :add => tab.click("Add General health")
    :keep => tab.click("Keep Age")
    :remove => tab.click("Remove Weekly hours")
    :narrow => {
      tab.click("Weekly hours")
      apply_condition(tab, "Main activity", ["Employee"])
      tab.click("Close")
    }
    :drop => {
      tab.click("Weekly hours")
      tab.click("Drop the condition on Born abroad")
      tab.click("Close")
    }
    :mark => {
      tab.click("Weekly hours")
      tab.click("Already known")
      tab.click("Close")
    }
    :start_over => tab.click("Start over")
    :budget => tab.type("Budget", "3")
    :undo => tab.press("ctrl+z")
    :redo => tab.press("ctrl+shift+z")
  }

  // A quick second press would be taken for half of a double press.
  wait(1s)
}

// It has a pick, a condition, and a step each to undo and redo.
fn open_busy_tab() -> BrowserTab {
  tab = open_tab("/")
  born_abroad = Filter {
    question: "HOURS",
    lead_in: "BORN",
    answers: [0],
    meaning: :labels(["Yes"]),
  }

  save_draft(tab, Draft { filters: [born_abroad] })
  tab.type("Search the bank", "meal breaks")
  tab.click("Add Weekly hours")
  tab.type("Search the bank", "health")
  tab.focus("Budget")
  make(tab, :add)
  make(tab, :undo)
  tab
}

test "no change made here loses what another tab has saved, even if this one hasn't heard" {
  set_time_limit(120s)
  (tab, change, is_heard) = (open_busy_tab(), each(Change.all), each(true, false))
  in_debt = Filter {
    question: "ARREARS",
    lead_in: "TENURE",
    answers: [1],
    meaning: :labels(["Mortgage"]),
  }

  before = saved_draft(tab)
  theirs = Draft {
    picks: before.picks + ["RENT"],
    filters: before.filters + [in_debt],
    budget_minutes: 12,
    known: ["TENURE"],
  }

  save_draft(tab, theirs, is_heard: is_heard)
  make(tab, change)
  if change != :start_over {
    expect saved_draft(tab).picks.has("RENT") and saved_draft(tab).filters.has(in_debt)
    expect saved_draft(tab).known.has("TENURE")
  }

  // Undo takes back this tab's change, and goes no further.
  for _ in 0..3 { make(tab, :undo) }
  expect saved_draft(tab)
    == Draft { ..theirs, budget_minutes: if change == :budget { 3 } else { 12 } }
}

test "a budget that's set in another tab costs this one none of its steps" {
  set_time_limit(120s)
  (tab, is_heard) = (open_busy_tab(), each(true, false))
  before = saved_draft(tab)
  make(tab, each(Change.add, :keep, :remove, :narrow, :drop, :mark, :start_over, :redo))
  after = saved_draft(tab)
  save_draft(tab, Draft { ..after, budget_minutes: 12 }, is_heard: is_heard)
  make(tab, :undo)
  expect saved_draft(tab) == Draft { ..before, budget_minutes: 12 } and before != after
  save_draft(tab, Draft { ..before, budget_minutes: 7 }, is_heard: is_heard)
  make(tab, :redo)
  expect saved_draft(tab) == Draft { ..after, budget_minutes: 7 }
}

test "Undo stops at another tab's mark" {
  (tab, is_heard) = (open_busy_tab(), each(true, false))
  theirs = Draft { ..saved_draft(tab), known: ["AGE"] }
  save_draft(tab, theirs, is_heard: is_heard)
  make(tab, :undo)
  expect saved_draft(tab) == theirs
}

test "the tray is still there after a reload" {
  tab = open_with_two_picks()
  tab.reload()
  expect total(tab) == "1.42"
}

test "two tabs share the tray, and neither can undo the other's work" {
  first = open_with_two_picks()
  second = open_tab("/")
  second.click("Add General health")
  expect total(first) == "1.74" and first.is_disabled("Undo")
  first.click("Remove Weekly hours")
  expect picks(second) == ["Way of getting to work", "General health"]
}

test "a tab that has been asleep doesn't save over what was added meanwhile" {
  tab = open_tab("/")
  tab.click("Add Weekly hours")
  save_text(tab, `{"picks":["HOURS","RENT"],"budget_minutes":12}`, is_heard: false)
  tab.click("Add General health")
  tab.reload()
  expect picks(tab) == ["Weekly hours", "General health", "Rent"]
  expect tab.value("Budget") == "12"
}

test "starting over can still be undone after another tab has moved the budget" {
  first = open_with_two_picks()
  second = open_tab("/")
  first.click("Start over")
  second.type("Budget", "9")
  expect first.is_enabled("Undo")
  first.click("Undo")
  expect total(second) == "1.42" and second.value("Budget") == "9"
}

test "an edit to a question that another tab has deleted is refused, even if it wrote another" {
  set_time_limit(120s)
  first = open_tab("/")
  write(first, Typed { title: "Pets" })
  start_editing(first, "Pets")
  first.type("Seconds to ask", "99")

  // This stands in for a tab of the same browser, whose save may go unheard.
  second = open_tab("/", browser: "other")
  save_text(second, saved_text(first))
  inspect(second, "Pets")
  press(second, "Delete")
  write(second, Typed { title: "Pets" })
  theirs = saved_text(second)
  save_text(first, theirs, is_heard: each(true, false))
  press(first, "Save")
  expect first.is_visible("This question has been deleted, so your edit can’t be saved.")
  expect first.value("Seconds to ask") == "99" and saved_text(first) == theirs
}

test "two tabs that edit one question at once each keep what they changed" {
  set_time_limit(120s)
  (first, second) = (open_bicycle_study(), open_tab("/"))
  for tab in [first, second] { start_editing(tab, "Has a bicycle") }
  first.type("Seconds to ask", "10")
  second.type("Choice 1", "I do")
  second.type("Title", "Owns a bicycle")
  for tab in [second, first] { save_and_close(tab) }
  expect titles(first)[0] == "Owns a bicycle" and total(second) == "0.98"
  expect first.texts(css(".only-if"))[1] == "Only if Owns a bicycle: I do"
}

test "a mark on a question that another tab has deleted isn't saved" {
  set_time_limit(120s)
  tab = open_tab("/")
  write(tab, Typed { title: "Pets" })
  inspect(tab, "Pets")
  save_text(tab, `{"last_id":1}`, is_heard: false)
  press(tab, "Already known")
  expect tab.is_visible("Another tab has changed that question, so nothing was saved.")
  expect tab.count(css(".details, .left-out")) == 0
}
