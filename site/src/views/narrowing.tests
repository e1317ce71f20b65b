import test_tabs { BrowserTab, css, open_tab, wait }
import ../data/library
import ../testing/designer {
  apply_condition, apply_range, apply_row, download, expect_in_sight, inspect, inspect_result,
  press, start_condition, titles, total,
}
import ../testing/plain

with test_tabs

fn open_weekly_hours() -> BrowserTab {
  tab = open_tab("/")
  tab.click("Add Weekly hours")
  tab.click("Weekly hours")
  tab
}

fn reach(tab: BrowserTab) -> Text? { tab.texts(css(".funnel b")).last() }

// 25 of the 111 workers are self-employed, so it takes 960 + 3,258 + 25 × 14 s.
test "a condition cuts the reach and the time, and dropping it brings them back" {
  tab = open_weekly_hours()
  tab.type("Add a condition on", "Main activity")
  expect tab.is_disabled("Ask only these people")
  tab.click("Self-employed")
  tab.click("Ask only these people")
  expect reach(tab) == "25" and total(tab) == "0.76"
  tab.reload()
  expect tab.texts(css(".lines .only-if")) == ["Only if Main activity: Self-employed"]
  tab.click("Weekly hours")
  tab.click("Drop the condition on Main activity")
  expect reach(tab) == "111" and total(tab) == "0.96"
}

test "a range includes both its ends, and a second one replaces the first" {
  tab = open_weekly_hours()
  apply_range(tab, "Age", 50, 99)
  apply_range(tab, "Age", 30, 45)
  in_range = library.people().filter(it => 30 <= it.answers[library.age] <= 45)
  expected = plain.Tray {}.reach(in_range, plain.place_of("HOURS"))
  expect reach(tab) == "{expected}"
  expect tab.texts(css(".own-condition span")) == ["Only if Age: 30 to 45 years"]
}

test "a condition on another question pulls that in" {
  tab = open_weekly_hours()
  apply_condition(tab, "Born abroad", ["Yes"])
  expect titles(tab) == ["Age", "Born abroad", "Main activity", "Weekly hours"]
}

test "a condition that clashes marks the question and what follows from it, until it's undone" {
  tab = open_weekly_hours()
  apply_range(tab, "Age", 0, 15)
  expect tab.texts(css(".needed-for")) == ["Main activity", "Weekly hours (your condition)"]
  tab.click("Close")
  tab.type("Search the bank", "longer hours")
  note = "Nobody could reach this. Age would have to be “16 years or more” (for Main activity) and “up to 15 years” (for Weekly hours)."
  expect tab.texts(css(".lines .clash")) == [note] and tab.texts(css(".results .clash")) == [note]
  tab.click("Undo")
  expect tab.count(css(".clash")) == 0
}

test "a condition that repeats the bank's is named once in a clash, and isn't blamed on the designer" {
  tab = open_tab("/")
  tab.click("Add Job in term time")
  tab.click("Main activity")
  apply_range(tab, "Age", 16, 99)
  tab.click("Close")
  tab.click("Job in term time")
  expect tab.texts(css(".lines .only-if")) == ["Only if Age: 16 years or more"]
  expect tab.texts(css(".needed-for")) == ["Main activity", "Goes to school"]
}

test "two conditions that each clash on one lead-in are both shown" {
  tab = open_weekly_hours()
  apply_range(tab, "Age", 0, 15)
  tab.click("Close")
  tab.click("Add Wants more hours")
  tab.click("Wants more hours")
  apply_range(tab, "Age", 0, 10)
  expect tab.texts(css(".needed-for")) == [
    "Main activity",
    "Weekly hours (your condition)",
    "Main activity",
    "Wants more hours (your condition)",
  ]
  expect tab.count(css(".lines li:last-child .clash")) == 2
}

test "the designer isn't blamed for a question that the bank itself puts out of reach" {
  tab = open_tab("/")
  tab.click("Add Job in term time")
  tab.click("Main activity")
  apply_range(tab, "Age", 30, 60)
  tab.click("Close")
  tab.click("Job in term time")
  expect tab.texts(css(".needed-for")) == ["Main activity", "Goes to school"]
  tab.click("Close")
  expect download(tab).contains("be “16 years or more” (for Main activity) and “5 to")
}

test "each condition that the designer would have to drop is shown" {
  tab = open_tab("/")
  tab.click("Add Cycling to work after 70")
  for title in ["Main activity", "Way of getting to work"] {
    tab.click(title)
    apply_range(tab, "Age", 30, 60)
    tab.click("Close")
  }

  tab.click("Cycling to work after 70")
  expect tab.texts(css(".needed-for")) == [
    "Cycling to work after 70",
    "Main activity (your condition)",
    "Cycling to work after 70",
    "Way of getting to work (your condition)",
  ]
}

test "a half-made condition is forgotten when its lead-in changes or its dialog closes" {
  tab = open_weekly_hours()
  start_condition(tab, "Born abroad", ["Yes"])
  tab.type("Add a condition on", "Householder")
  expect not tab.is_checked("Yes")
  tab.click("Yes")
  tab.press("escape")
  tab.click("Weekly hours")
  expect reach(tab) == "111" and tab.count(css("form")) == 0
}

test "a condition on a result is marked there, and starting over clears it" {
  set_time_limit(120s)
  tab = open_tab("/")
  inspect_result(tab, "meal breaks")
  apply_range(tab, "Age", 60, 99)
  tab.click("Close")
  expect tab.texts(css(".results .only-if")) == ["Only if Age: 60 years or more"]
  tab.click("Start over")
  expect tab.texts(css(".reach")) == ["111"]
}

test "Tab brings a condition's boxes out from behind the dialog's footer" {
  set_time_limit(120s)
  tab = open_tab("/")
  tab.resize(1280, 650)
  tab.click("Try a commuting study")
  wait(1s)
  tab.click("Way of getting to work")
  tab.type("Add a condition on", "Main activity")
  tab.press("tab")
  expect tab.is_focused("Employee")
  expect not tab.bounding_box(css(":focus")).overlaps(tab.bounding_box(css(".details footer")))
}

fn start_on_wellbeing(tab: BrowserTab) {
  inspect_result(tab, "wellbeing")
  tab.type("Add a condition on", "Lives with a partner")
}

test "Add to tray applies the condition on the screen, in the same step" {
  tab = open_tab("/")
  start_on_wellbeing(tab)
  tab.click("Yes")
  tab.click("Add to tray")
  expect tab.texts(css(".picked small")) == ["Asked of 134"]
  expect total(tab) == "2.02"
  tab.click("Undo")
  expect tab.count(css(".picked, .only-if")) == 0 and tab.is_disabled("Undo")

  start_on_wellbeing(tab)
  tab.click("Add to tray")
  expect tab.texts(css(".picked small")) == ["Asked of 181"]
  expect total(tab) == "2.42"
  expect titles(tab) == ["Age", "Wellbeing scale"]
}

fn own_conditions(tab: BrowserTab) -> List<Text> { tab.texts(css(".own-condition span")) }

test "a lead-in that's chosen again starts from my condition, so that it can be widened" {
  set_time_limit(120s)
  tab = open_weekly_hours()
  tab.type("Add a condition on", "Main activity")

  // The bank's own condition on Main activity ticks nothing.
  expect tab.count(css("form :checked")) == 0
  tab.click("Self-employed")
  tab.click("Ask only these people")
  expect reach(tab) == "25" and total(tab) == "0.76"
  tab.type("Add a condition on", "Main activity")
  expect tab.is_checked("Self-employed") and tab.count(css("form :checked")) == 1
  press(tab, "Employee")
  press(tab, "Ask only these people")
  expect own_conditions(tab) == ["Only if Main activity: Employee or Self-employed"]
  expect reach(tab) == "111" and total(tab) == "0.96"
  tab.press("ctrl+z")
  expect reach(tab) == "25"
}

test "a range starts from mine, and applying it unchanged asks the same people" {
  set_time_limit(120s)
  tab = open_tab("/")
  tab.click("Add General health")
  tab.click("General health")
  apply_range(tab, "Age", 16, 64)
  expect reach(tab) == "155" and total(tab) == "0.37"
  tab.type("Add a condition on", "Age")
  expect tab.value("Minimum") == "16" and tab.value("Maximum") == "64"
  expect tab.texts(css("output")) == ["16 to 64 years"]
  press(tab, "Ask only these people")
  expect reach(tab) == "155" and total(tab) == "0.37"
}

test "the button that applies a condition is in sight in a short window, and on a phone" {
  set_time_limit(120s)
  (tab, width) = (open_tab("/"), each(1366, 390))
  tab.resize(width, 650)
  if width == 390 { press(tab, "Open the tray") }
  press(tab, "Try a commuting study")
  inspect(tab, "Journey time")
  tab.type("Add a condition on", "Main activity")
  expect_in_sight(tab, apply_row(), width, 650)
  press(tab, "Self-employed")
  expect_in_sight(tab, apply_row(), width, 650)
  press(tab, "Ask only these people")
  expect reach(tab) == "18" and total(tab) == "1.58"
}
