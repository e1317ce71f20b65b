// A condition's form and the button that applies it stay in sight, in each kind of window.
import test_tabs { BrowserTab, css, open_tab, wait }
import ../rules/draft { Draft }
import ../rules/examples
import ../rules/filter { Filter }
import ../rules/own { OwnQuestion }
import ../testing/designer { expect_in_sight, inspect, press, reach, total }
import ../testing/saves { save_draft }

with test_tabs

// A test can't point at a button that's disabled, so this is the row that it's in.
fn apply_row() -> Text { css(".details .row", showing: "Ask only these people") }

// Mine 1 has the most and the longest choices that there can be, and Mine 2 leads to Mine 3.
fn crowded_draft() -> Draft {
  var longest = examples.own_question(1, [12] + List.filled(11, 8))
  longest = OwnQuestion {
    ..longest,
    choices: longest.choices.map(it => own.Choice { ..it, label: it.label.pad_end(40, 'w') }),
  }

  Draft {
    picks: ["JOURNEY", "own 2", "own 3"],
    questions: [longest, examples.own_question(2, [50, 50]), examples.own_question(3, [])],
    filters: [Filter { question: "own 3", lead_in: "own 2", answers: [0] }],
  }
}

// These details have all that could get in the way: Edit and Delete, a refusal, a toast, and the
// warning of unsaved changes.
fn open_crowded_details(tab: BrowserTab) {
  tab.set_storage_full(true)
  press(tab, "Remove Mine 2")
  inspect(tab, "Mine 2")
  press(tab, "Delete")
  expect tab.count(css(".refusal, .toast, .unsaved")) == 3
}

// Pointing may scroll the details, so this only measures, and comes first.
fn expect_clear_of_the_footer(tab: BrowserTab, target: Str) {
  box = tab.bounding_box(target)
  expect box.y >= tab.bounding_box(css(".details")).y
  expect box.y + box.height <= tab.bounding_box(css(".details footer")).y
}

test "once a lead-in is chosen, the button and the first control are in sight, and the button stays" {
  set_time_limit(240s)
  (width, height) = each((1366, 650), (390, 650), (320, 640), (800, 480))
  (tab, is_crowded) = (open_tab("/"), each(true, false))
  save_draft(tab, crowded_draft())
  tab.resize(width, height)
  if width < 960 { press(tab, "Open the tray") }
  if is_crowded { open_crowded_details(tab) } else { inspect(tab, "Mine 3") }

  for lead_in in ["Main activity", "Age", "Mine 1"] {
    tab.type("Add a condition on", lead_in)
    first = if lead_in == "Age" { "Minimum" } else { css(".narrowing label:first-of-type input") }
    expect_clear_of_the_footer(tab, first)
    expect_in_sight(tab, apply_row(), width, height)
  }

  row = tab.bounding_box(apply_row())
  for _ in 0..12 {
    for key in ["tab", "space"] { tab.press(key) }
    expect_clear_of_the_footer(tab, css(":focus"))
    expect (tab.bounding_box(apply_row()).y - row.y).abs() < 1.0
  }

  expect_in_sight(tab, apply_row(), width, height)
  tab.press("enter")
  expect tab.count(css(".designers-condition"), showing: "C11") == 1
}

test "Tab brings a condition's boxes out from behind the dialog's footer" {
  set_time_limit(120s)
  tab = open_tab("/")
  tab.resize(1280, 650)
  tab.click("Try a commuting study")
  wait(1s)
  tab.click("Way of getting to work")
  tab.type("Add a condition on", "Main activity")
  tab.press("tab")
  expect tab.is_focused("Employee")
  expect not tab.bounding_box(css(":focus")).overlaps(tab.bounding_box(css(".details footer")))
}

test "the button that applies a condition is in sight in a short window, and on a phone" {
  set_time_limit(120s)
  (tab, width) = (open_tab("/"), each(1366, 390))
  tab.resize(width, 650)
  if width == 390 { press(tab, "Open the tray") }
  press(tab, "Try a commuting study")
  inspect(tab, "Journey time")
  tab.type("Add a condition on", "Main activity")
  expect_in_sight(tab, apply_row(), width, 650)
  press(tab, "Self-employed")
  expect_in_sight(tab, apply_row(), width, 650)
  press(tab, "Ask only these people")
  expect reach(tab) == "18" and total(tab) == "1.58"
}
