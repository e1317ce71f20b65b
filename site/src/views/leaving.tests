// Tries each way to leave a question's details, with the form for a condition in each state.
import test_tabs { BrowserTab, css, open_tab, wait }

with test_tabs

// Weekly hours is a result, a lead-in or a pick, according to what's picked.
table Exit | picks: Str      | button: Str            | applies_form: Bool | ends_picked: Bool {
  add      | `[]`            | "Add to tray"          | true               | true
  keep     | `["MOREHOURS"]` | "Keep as a pick"       | true               | true
  remove   | `["HOURS"]`     | "Remove from my picks" | false              | false
  close    | `[]`            | "Close"                | false              | false
}

// It starts with these conditions, so that an empty form could do harm by replacing one.
const age = "Age: 20 to 21 years"
const born = "Born abroad: Yes"
const filters = `[{"question":"HOURS","lead_in":"AGE","answers":[20,21]},{"question":"HOURS","lead_in":"BORN","answers":[0]}]`

type Filling =
  | unopened
  | unticked
  | ticked
  | all_ticked
  | whole_range
  | raised_minimum
  | lowered_maximum
  | canceled
  | switched

// Returns the conditions that the question should have if the form is applied.
fn fill(tab: BrowserTab, filling: Filling) -> List<Text> {
  if filling is :unticked | :ticked | :all_ticked | :canceled | :switched {
    tab.type("Add a condition on", "Born abroad")
  }

  if filling is :ticked | :all_ticked | :canceled | :switched { tab.click("No") }
  if filling is :whole_range | :raised_minimum | :lowered_maximum | :switched {
    tab.type("Add a condition on", "Age")
  }

  match filling {
    :all_ticked => tab.click("Yes")
    :raised_minimum => tab.type("Minimum", "1")
    :lowered_maximum => tab.type("Maximum", "98")
    :canceled => tab.click("Cancel")
    else => {}
  }

  match filling {
    :ticked => [age, "Born abroad: No"]
    :all_ticked => [age, "Born abroad: Yes or No"]
    :raised_minimum => [born, "Age: 1 year or more"]
    :lowered_maximum => [born, "Age: up to 98 years"]
    :unopened | :unticked | :whole_range | :canceled | :switched => [age, born]
  }
}

// Weekly hours is listed once, either in the results or in the tray.
fn conditions(tab: BrowserTab) -> List<Text> {
  tab.texts(css(".only-if")).map(it => it.replace("Only if ", ""))
}

fn is_picked(tab: BrowserTab) -> Bool { tab.texts(css(".picked .title")).has("Weekly hours") }

test "picking applies a form that's filled in, as one step, and no other way out does" {
  set_time_limit(120s)
  (tab, exit, filling) = (open_tab("/"), each(Exit.all), each(Filling.all))
  tab.type("Search the bank", "meal breaks")
  tab.store(:local, "draft", "\{\"picks\":{exit.picks},\"filters\":{filters}}")
  was_picked = is_picked(tab)
  tab.click(
    css(if exit is :add | :close { ".results .wording" } else { ".lines li:nth-child(4) .title" })
  )
  filled = fill(tab, filling)
  wait(1s)
  tab.click(exit.button)
  expect conditions(tab) == if exit.applies_form { filled } else { [age, born] }
  expect is_picked(tab) == exit.ends_picked

  tab.press("ctrl+z")
  expect conditions(tab) == [age, born] and is_picked(tab) == was_picked and tab.is_disabled("Undo")
}
