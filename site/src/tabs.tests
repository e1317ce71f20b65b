// Tries each way to change the tray, while another tab changes it too.
import test_tabs { BrowserTab, open_tab, wait }
import ./rules/draft { Draft, Filter }
import ./testing/designer { apply_condition }
import ./testing/saves { save_draft, saved_draft }

with test_tabs

type Change = add | keep | remove | narrow | drop | mark | start_over | budget | undo | redo

fn make(tab: BrowserTab, change: Change) {
  match change {
    :add => tab.click("Add General health")
    :keep => tab.click("Keep Age")
    :remove => tab.click("Remove Weekly hours")
    :narrow => {
      tab.click("Weekly hours")
      apply_condition(tab, "Main activity", ["Employee"])
      tab.click("Close")
    }
    :drop => {
      tab.click("Weekly hours")
      tab.click("Drop the condition on Born abroad")
      tab.click("Close")
    }
    :mark => {
      tab.click("Weekly hours")
      tab.click("Already known")
      tab.click("Close")
    }
    :start_over => tab.click("Start over")
    :budget => tab.type("Budget", "3")
    :undo => tab.press("ctrl+z")
    :redo => tab.press("ctrl+shift+z")
  }

  // A quick second press would be taken for half of a double press.
  wait(1s)
}

// It has a pick, a condition, and a step each to undo and redo.
fn open_busy_tab() -> BrowserTab {
  tab = open_tab("/")
  born_abroad = Filter {
    question: "HOURS",
    lead_in: "BORN",
    answers: [0],
    meaning: :labels(["Yes"]),
  }

  save_draft(tab, Draft { filters: [born_abroad] })
  tab.type("Search the bank", "meal breaks")
  tab.click("Add Weekly hours")
  tab.type("Search the bank", "health")
  tab.focus("Budget")
  make(tab, :add)
  make(tab, :undo)
  tab
}

test "no change made here loses what another tab has saved, even if this one hasn't heard" {
  set_time_limit(120s)
  (tab, change, is_heard) = (open_busy_tab(), each(Change.all), each(true, false))
  in_debt = Filter {
    question: "ARREARS",
    lead_in: "TENURE",
    answers: [1],
    meaning: :labels(["Mortgage"]),
  }

  before = saved_draft(tab)
  theirs = Draft {
    picks: before.picks + ["RENT"],
    filters: before.filters + [in_debt],
    budget_minutes: 12,
    known: ["TENURE"],
  }

  save_draft(tab, theirs, is_heard: is_heard)
  make(tab, change)
  if change != :start_over {
    expect saved_draft(tab).picks.has("RENT") and saved_draft(tab).filters.has(in_debt)
    expect saved_draft(tab).known.has("TENURE")
  }

  // Undo takes back this tab's change, and goes no further.
  for _ in 0..3 { make(tab, :undo) }
  expect saved_draft(tab)
    == Draft { ..theirs, budget_minutes: if change == :budget { 3 } else { 12 } }
}

test "a budget that's set in another tab costs this one none of its steps" {
  set_time_limit(120s)
  (tab, is_heard) = (open_busy_tab(), each(true, false))
  before = saved_draft(tab)
  make(tab, each(Change.add, :keep, :remove, :narrow, :drop, :mark, :start_over, :redo))
  after = saved_draft(tab)
  save_draft(tab, Draft { ..after, budget_minutes: 12 }, is_heard: is_heard)
  make(tab, :undo)
  expect saved_draft(tab) == Draft { ..before, budget_minutes: 12 } and before != after
  save_draft(tab, Draft { ..before, budget_minutes: 7 }, is_heard: is_heard)
  make(tab, :redo)
  expect saved_draft(tab) == Draft { ..after, budget_minutes: 7 }
}

test "Undo stops at another tab's mark" {
  (tab, is_heard) = (open_busy_tab(), each(true, false))
  theirs = Draft { ..saved_draft(tab), known: ["AGE"] }
  save_draft(tab, theirs, is_heard: is_heard)
  make(tab, :undo)
  expect saved_draft(tab) == theirs
}
