// Marking questions as already known, on the page.
import test_tabs { BrowserTab, css, open_tab }
import ./testing/designer {
  Typed, apply_condition, apply_range, download, inspect, inspect_result, lit_by_house,
  open_bicycle_questions, picks, press, reaches, start_condition, titles, toggle_known, total,
  write,
}

with test_tabs

const age_wording = "How old were you on your last birthday?"

// What's added by the one result that these words find.
fn added(tab: BrowserTab, words: Str) -> List<Text> {
  tab.type("Search the bank", words)
  tab.texts(css(".added"))
}

test "a known lead-in takes no time and isn't asked, until its mark is taken off" {
  set_time_limit(120s)
  tab = open_tab("/")
  press(tab, "Try a commuting study")
  before = download(tab)
  expect total(tab) == "1.71" and tab.count(css(".known")) == 0
  toggle_known(tab, "Age")
  expect total(tab) == "1.55"
    and tab.texts(css(".split-up .key")) == ["Picks 0.49", "Lead-ins 1.07"]
  expect tab.texts(css(".longest")) == ["The longest takes 3 min 12 s, at No. 29."]
  expect tab.texts(css(".pulled-in:first-child :is(.title, .known, small, .cost)"))
    == ["Age", "Known", "Known for 240 · shared by 3 picks", "0.00"]
  expect tab.texts(css(".lines small"))[1] == "Asked of 181 · shared by 3 picks"
  expect download(tab).contains("Q2. Main activity (lead-in)\nASK IF Q1 is 16 years or more\n")
  expect download(tab) == before
    .replace("It takes 1.71", "It takes 1.55")
    .replace("Q1. Age (lead-in)\nASK ALL", "Q1. Age (lead-in)\nDON'T ASK: COPY FROM RECORDS")
  expect not download(tab).contains("ASK ALL")
  toggle_known(tab, "Age")
  expect download(tab) == before and total(tab) == "1.71" and tab.count(css(".known")) == 0
}

test "a mark picks nothing, prices the results again, and is one step for Undo" {
  set_time_limit(120s)
  tab = open_tab("/")
  press(tab, age_wording)
  press(tab, "Already known")
  expect tab.texts(css(".details :is(.known, .costs small, .costs b)"))
    == ["Known", "240 people, from records", "0.00"]
  press(tab, "Close")
  expect titles(tab).is_empty()
  expect tab.texts(css(".way .wanted, .added"))[..8]
    == ["Age", "+0.00", "Goes to school", "+0.05", "Falls", "+0.05", "Homework", "+0.09"]
  expect tab.texts(css(".question:has(.known) .wanted")) == ["Age"]
  expect tab.texts(css(".figure > span"))[1] == "240 from records"
  expect tab.texts(css(".figure small"))[..3]
    == ["no lead-ins", "0 s per answer", "lead-ins take no time"]
  expect added(tab, "describes last week") == ["+0.54"]
  press(tab, "Undo")
  expect tab.texts(css(".added")) == ["+0.70"] and tab.is_disabled("Undo")
  press(tab, "Redo")
  expect tab.texts(css(".added")) == ["+0.54"]
}

test "my own question keeps its mark through an edit, and still routes the same people" {
  set_time_limit(120s)
  tab = open_bicycle_questions()
  owners = lit_by_house(tab, "Where it is kept")
  expect total(tab) == "0.60"
  toggle_known(tab, "Has a bicycle")
  expect total(tab) == "0.36" and tab.is_visible("Your untested questions take 0.36 min of that.")
  expect reaches(tab) == [240, 72] and lit_by_house(tab, "Where it is kept") == owners
  inspect(tab, "Has a bicycle")
  expect tab.texts(css(".answers li")) == ["Yes 30%", "No 70%"]
  press(tab, "Edit")
  tab.type("Title", "Owns a bicycle")
  tab.type("Seconds to ask", "10")
  press(tab, "Save")
  expect tab.is_checked("Already known") and total(tab) == "0.36"
  press(tab, "Already known")
  expect total(tab) == "0.76" and titles(tab)[0] == "Owns a bicycle"
}

test "a mark is saved and shared, until Start over clears it" {
  set_time_limit(120s)
  tab = open_tab("/")
  press(tab, "Add Falls")
  expect total(tab) == "0.21"
  toggle_known(tab, "Age")
  expect total(tab) == "0.05"
  tab.reload()
  second = open_tab("/")
  expect total(tab) == "0.05" and total(second) == "0.05"
  press(tab, "Start over")
  expect added(tab, "falls") == ["+0.21"] and added(second, "falls") == ["+0.21"]
  press(tab, "Undo")
  expect total(tab) == "0.05" and picks(tab) == ["Falls"]
}

test "deleting my question takes its mark along, and one Undo brings both back" {
  set_time_limit(120s)
  tab = open_tab("/")
  write(tab, Typed { title: "Pets" })
  toggle_known(tab, "Pets")
  expect total(tab) == "0.00"
  inspect(tab, "Pets")
  press(tab, "Delete")
  expect titles(tab).is_empty() and tab.count(css(".left-out")) == 0
  press(tab, "Undo")
  expect tab.texts(css(".picked :is(.title, .known)")) == ["Pets", "Known"]

  // Start over keeps the question, but not its mark.
  press(tab, "Start over")
  expect added(tab, "pets?").has("+0.40") and tab.count(css(".known")) == 0
}

test "the box leaves a condition that's being filled in alone, and then follows the undo keys" {
  set_time_limit(120s)
  tab = open_tab("/")
  press(tab, "How is your health in general?")
  start_condition(tab, "Born abroad", ["Yes"])
  press(tab, "Already known")
  expect tab.is_checked("Yes") and tab.count(css(".designers-condition")) == 0
  tab.press_in("Already known", "ctrl+z")
  expect tab.is_checked("Already known")
  press(tab, "Cancel")
  tab.press_in("Already known", "ctrl+z")
  expect not tab.is_checked("Already known") and tab.count(css(".known")) == 0
  tab.press_in("Already known", "ctrl+shift+z")
  expect tab.is_checked("Already known")
}

fn street(tab: BrowserTab) -> List<Text> { tab.texts(css(".caption .key")) }

test "the street and a visit don't count a known question as asked" {
  set_time_limit(120s)
  tab = open_tab("/")
  press(tab, "Add Wait for an appointment")
  expect total(tab) == "0.62" and tab.attribute("Visit number 1", "data-tip") == "No. 1 takes 37 s"
  toggle_known(tab, "Saw a doctor")
  expect total(tab) == "0.14"
  tab.hover(css(".lines .title", text: "Saw a doctor"))
  expect street(tab) == ["0 asked it", "0 asked only lead-ins", "240 asked nothing"]
  tab.hover(css("h1"))
  tab.focus("Search the bank")
  expect street(tab) == ["63 asked a pick", "0 asked only lead-ins", "177 asked nothing"]
  press(tab, "Visit number 1")
  expect tab.is_visible("Your tray takes 13 s here.")
  expect tab.texts(css(".members .name")).map(it => Text(it.cut(',').0)) == ["Uma", "Eva"]
  expect tab.texts(css(".members .length")) == ["13 s", "0 s"]
  expect tab.texts(css(".copied > span")) == ["Yes from records", "No from records"]
  expect tab.texts(css(".members section:first-child .heard small"))
    == ["Wait for an appointment", "13 s"]
  expect tab.count(css(".took")) == 1
  expect tab.texts(css(".skipped > *")) == ["Wait for an appointment", "Skipped · Saw a doctor: No"]
}

test "a known question isn't marked as over budget, even when the tray is" {
  set_time_limit(120s)
  tab = open_tab("/")
  press(tab, "Try a commuting study")
  tab.type("Budget", "1")
  expect tab.is_visible("0.71 over")
  expect tab.texts(css(".longest"))[0].starts_with("77 households go over budget.")
  expect added(tab, "general health") == ["+0.32"]
  expect tab.texts(css(".figure small"))[0] == "over budget"
  inspect_result(tab, "general health")
  for label in ["Already known", "Close"] { press(tab, label) }
  expect tab.texts(css(".added")) == ["+0.00"]
  expect tab.texts(css(".figure small")) == ["no lead-ins", "0 s per answer"]
  press(tab, "Add General health")
  expect picks(tab).has("General health") and total(tab) == "1.71"
}

test "a known question of mine is copied only for those who pass my conditions" {
  set_time_limit(120s)
  tab = open_tab("/")
  write(tab, Typed { title: "Has a bicycle", seconds: 6, choices: [("Yes", 30), ("No", 70)] })
  inspect(tab, "Has a bicycle")
  apply_condition(tab, "Born abroad", ["No"])
  apply_range(tab, "Age", 16, 99)
  for label in ["Already known", "Close"] { press(tab, label) }
  expect tab.texts(css(".picked small")) == ["Known for 151"] and total(tab) == "0.36"
  expect tab.is_visible("Your untested questions take 0.00 min of that.")
  script = download(tab)
  expect script.contains("\nQ1. Age (lead-in)\n")
    and script.contains("\nQ2. Born abroad (lead-in)\n")
  last_entry = """
    Q3. Has a bicycle [Untested]
    DON'T ASK: COPY FROM RECORDS
    COPY ONLY IF Q2 is No
    AND IF Q1 is 16 years or more
    Has a bicycle?
      [ ] Yes
      [ ] No
    """
  expect script.ends_with("\n\n{last_entry}\n")
}
