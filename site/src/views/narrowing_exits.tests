// Tries each way to leave a question's details, with the form for a condition in each state.
import test_tabs { BrowserTab, css, open_tab, wait }
import ../testing/designer {
  apply_condition, inspect, inspect_result, open_weekly_hours, picks, press, reach, reaches,
  start_condition, titles, total,
}
import ../testing/saves { save_text }

with test_tabs

// Weekly hours is a result, a lead-in or a pick, according to what's picked.
table Exit | picks: Str      | button: Str            | applies_form: Bool | ends_picked: Bool {
  add      | `[]`            | "Add to tray"          | true               | true
  keep     | `["MOREHOURS"]` | "Keep as a pick"       | true               | true
  remove   | `["HOURS"]`     | "Remove from my picks" | false              | false
  close    | `[]`            | "Close"                | false              | false
}

// It starts with these conditions, so that an empty form could do harm by replacing one.
const age = "Age: 20 to 21 years"
const born = "Born abroad: Yes"
const filters = `[{"question":"HOURS","lead_in":"AGE","answers":[20,21]},{"question":"HOURS","lead_in":"BORN","answers":[0]}]`

// It has no condition on Householder, so that form starts blank.
table Filling     | lead_in: Str? {
  unopened        | none
  blank           | "Householder"
  newly_ticked    | "Householder"
  same_boxes      | "Born abroad"
  unticked        | "Born abroad"
  ticked          | "Born abroad"
  all_ticked      | "Born abroad"
  same_range      | "Age"
  whole_range     | "Age"
  raised_minimum  | "Age"
  lowered_maximum | "Age"
  canceled        | "Born abroad"
  switched        | "Born abroad"
}

// Returns the conditions that the question should have if the form is applied.
fn prepare_form(tab: BrowserTab, filling: Filling) -> List<Text> {
  if filling.lead_in is some(title) { tab.type("Add a condition on", title) }
  if filling is :unticked | :ticked { tab.click("Yes") }
  if filling is :newly_ticked | :ticked | :all_ticked | :canceled | :switched { tab.click("No") }
  if filling is :whole_range | :raised_minimum | :lowered_maximum {
    tab.type("Minimum", if filling == :raised_minimum { "1" } else { "0" })
    tab.type("Maximum", if filling == :lowered_maximum { "98" } else { "99" })
  }

  if filling == :canceled { tab.click("Cancel") }
  if filling == :switched { tab.type("Add a condition on", "Age") }
  match filling {
    :newly_ticked => [age, born, "Householder: No"]
    :ticked => [age, "Born abroad: No"]
    :all_ticked => [age, "Born abroad: Yes or No"]
    :whole_range => [born, "Age: any answer"]
    :raised_minimum => [born, "Age: 1 year or more"]
    :lowered_maximum => [born, "Age: up to 98 years"]
    :unopened | :blank | :same_boxes | :unticked | :same_range | :canceled | :switched => [
      age,
      born,
    ]
  }
}

// Weekly hours is listed once, either in the results or in the tray.
fn conditions(tab: BrowserTab) -> List<Text> {
  tab.texts(css(".only-if")).map(it => it.replace("Only if ", ""))
}

fn is_picked(tab: BrowserTab) -> Bool { picks(tab).has("Weekly hours") }

test "picking applies a form that's filled in, as one step, and no other way out does" {
  set_time_limit(120s)
  (tab, exit, filling) = (open_tab("/"), each(Exit.all), each(Filling.all))
  tab.type("Search the bank", "meal breaks")
  save_text(tab, "\{\"picks\":{exit.picks},\"filters\":{filters}}")
  was_picked = is_picked(tab)
  tab.click(
    css(if exit is :add | :close { ".results .wording" } else { ".lines li:nth-child(4) .title" })
  )
  filled = prepare_form(tab, filling)
  wait(1s)
  tab.click(exit.button)
  expect conditions(tab) == if exit.applies_form { filled } else { [age, born] }
  expect is_picked(tab) == exit.ends_picked

  tab.press("ctrl+z")
  expect conditions(tab) == [age, born] and is_picked(tab) == was_picked and tab.is_disabled("Undo")
}

test "picking applies neither a new range that's still whole, nor a form that's as it was opened" {
  set_time_limit(120s)
  tab = open_tab("/")
  save_text(tab, "\{\"filters\":{each("[]", filters)}}")
  inspect_result(tab, "meal breaks")
  tab.type("Add a condition on", "Age")

  // Another tab's condition is saved by now, and it has to stay.
  save_text(tab, "\{\"filters\":{filters.replace("20,21", "30,31")}}")
  tab.click("Add to tray")
  expect conditions(tab) == ["Age: 30 to 31 years", born] and is_picked(tab)
}

test "a half-made condition is forgotten when its lead-in changes or its dialog closes" {
  tab = open_weekly_hours()
  start_condition(tab, "Born abroad", ["Yes"])
  tab.type("Add a condition on", "Householder")
  expect not tab.is_checked("Yes")
  tab.click("Yes")
  tab.press("escape")
  tab.click("Weekly hours")
  expect reach(tab) == "111" and tab.count(css("form")) == 0
}

fn start_on_wellbeing(tab: BrowserTab) {
  inspect_result(tab, "wellbeing")
  tab.type("Add a condition on", "Lives with a partner")
}

test "Add to tray applies the condition on the screen, in the same step" {
  tab = open_tab("/")
  start_on_wellbeing(tab)
  tab.click("Yes")
  tab.click("Add to tray")
  expect tab.texts(css(".picked small")) == ["Asked of 134"]
  expect total(tab) == "2.02"
  tab.click("Undo")
  expect tab.count(css(".picked, .only-if")) == 0 and tab.is_disabled("Undo")

  start_on_wellbeing(tab)
  tab.click("Add to tray")
  expect tab.texts(css(".picked small")) == ["Asked of 181"]
  expect total(tab) == "2.42"
  expect titles(tab) == ["Age", "Wellbeing scale"]
}

test "Keep as a pick doesn't bring back a condition that was dropped while its form was open" {
  set_time_limit(120s)
  tab = open_tab("/")
  press(tab, "Add Wants more hours")
  inspect(tab, "Weekly hours")
  apply_condition(tab, "Main activity", ["Self-employed"])
  expect total(tab) == "0.78"
  tab.type("Add a condition on", "Main activity")
  press(tab, "Drop the condition on Main activity")
  expect tab.is_checked("Self-employed")
  press(tab, "Keep as a pick")
  expect picks(tab) == ["Weekly hours", "Wants more hours"] and conditions(tab).is_empty()
  expect reaches(tab)[2] == 111 and total(tab) == "1.05"
}
