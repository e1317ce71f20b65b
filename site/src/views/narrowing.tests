// Putting a condition of the designer's on a question, changing it and dropping it. The form's
// layout is in narrowing_layout.tests, and the ways to leave it are in narrowing_exits.tests.
import test_tabs { BrowserTab, css, open_tab }
import ../data/library
import ../testing/designer {
  Typed, apply_condition, apply_range, inspect, inspect_result, open_weekly_hours, press, reach,
  reaches, start_condition, titles, total, write,
}
import ../testing/plain
import ../testing/saves { saved_text }

with test_tabs

// 25 of the 111 workers are self-employed, so it takes 960 + 3,258 + 25 × 14 s.
test "a condition cuts the reach and the time, and dropping it brings them back" {
  tab = open_weekly_hours()
  tab.type("Add a condition on", "Main activity")
  expect tab.is_disabled("Ask only these people")
  tab.click("Self-employed")
  tab.click("Ask only these people")
  expect reach(tab) == "25" and total(tab) == "0.76"
  tab.reload()
  expect tab.texts(css(".lines .only-if")) == ["Only if Main activity: Self-employed"]
  tab.click("Weekly hours")
  tab.click("Drop the condition on Main activity")
  expect reach(tab) == "111" and total(tab) == "0.96"
}

test "a range includes both its ends, and a second one replaces the first" {
  tab = open_weekly_hours()
  apply_range(tab, "Age", 50, 99)
  apply_range(tab, "Age", 30, 45)
  in_range = library.people().filter(it => 30 <= it.answers[library.age] <= 45)
  expected = plain.Tray {}.reach(in_range, plain.place_of("HOURS"))
  expect reach(tab) == "{expected}"
  expect tab.texts(css(".designers-condition span")) == ["Only if Age: 30 to 45 years"]
}

test "a condition on another question pulls that in" {
  tab = open_weekly_hours()
  apply_condition(tab, "Born abroad", ["Yes"])
  expect titles(tab) == ["Age", "Born abroad", "Main activity", "Weekly hours"]
}

test "a condition on a result is marked there, and starting over clears it" {
  set_time_limit(120s)
  tab = open_tab("/")
  inspect_result(tab, "meal breaks")
  apply_range(tab, "Age", 60, 99)
  tab.click("Close")
  expect tab.texts(css(".results .only-if")) == ["Only if Age: 60 years or more"]
  tab.click("Start over")
  expect tab.texts(css(".reach")) == ["111"]
}

fn designers_conditions(tab: BrowserTab) -> List<Text> {
  tab.texts(css(".designers-condition span"))
}

test "a lead-in that's chosen again starts from my condition, so that it can be widened" {
  set_time_limit(120s)
  tab = open_weekly_hours()
  tab.type("Add a condition on", "Main activity")

  // The bank's own condition on Main activity ticks nothing.
  expect tab.count(css("form :checked")) == 0
  tab.click("Self-employed")
  tab.click("Ask only these people")
  expect reach(tab) == "25" and total(tab) == "0.76"
  tab.type("Add a condition on", "Main activity")
  expect tab.is_checked("Self-employed") and tab.count(css("form :checked")) == 1
  press(tab, "Employee")
  press(tab, "Ask only these people")
  expect designers_conditions(tab) == ["Only if Main activity: Employee or Self-employed"]
  expect reach(tab) == "111" and total(tab) == "0.96"
  tab.press("ctrl+z")
  expect reach(tab) == "25"
}

test "a range starts from mine, and applying it unchanged asks the same people" {
  set_time_limit(120s)
  tab = open_tab("/")
  tab.click("Add General health")
  tab.click("General health")
  apply_range(tab, "Age", 16, 64)
  expect reach(tab) == "155" and total(tab) == "0.37"
  tab.type("Add a condition on", "Age")
  expect tab.value("Minimum") == "16" and tab.value("Maximum") == "64"
  expect tab.texts(css("output")) == ["16 to 64 years"]
  press(tab, "Ask only these people")
  expect reach(tab) == "155" and total(tab) == "0.37"
}

test "a condition that an edit puts aside comes back as it was when that's undone" {
  set_time_limit(120s)
  tab = open_tab("/")
  write(tab, Typed { title: "Pets", seconds: 5 })
  inspect(tab, "Pets")
  start_condition(tab, "Born abroad", ["Yes"])
  press(tab, "Edit")
  tab.type("Place", "After Age")
  press(tab, "Save")
  expect not tab.is_visible("Ask only these people") and tab.count(css("form")) == 0
  tab.press("ctrl+z")
  expect tab.is_visible("Ask only these people") and tab.is_checked("Yes")

  // It's being filled in again, so the keys are off.
  saved = saved_text(tab)
  tab.press("ctrl+z")
  expect saved_text(tab) == saved and tab.is_checked("Yes")
  press(tab, "Ask only these people")
  expect titles(tab) == ["Born abroad", "Pets"] and reaches(tab)[1] == 38 and total(tab) == "0.23"
}

test "the first question has no lead-in to offer, and the second has" {
  tab = open_tab("/")
  write(tab, Typed { title: "Pets", place: "After Age" })
  inspect(tab, "Pets")
  expect tab.texts(css(".narrowing optgroup option")) == ["Age"]
  press(tab, "Close")
  inspect_result(tab, "last birthday")
  expect tab.is_visible("Already known") and tab.count(css(".narrowing")) == 0
}
