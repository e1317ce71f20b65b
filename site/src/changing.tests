// Editing and deleting the designer's questions on the page.
import test_tabs { BrowserTab, css, open_tab }
import ./testing/designer {
  Typed, in_the_way, inspect, lit_by_house, open_bicycle_study, press, reaches, titles, total,
  write,
}
import ./testing/saves { save_text, saved_text }

with test_tabs

const on_kept: Text = "“Has a bicycle: Yes” (on Where it is kept)"
const on_health: Text = "“Has a bicycle: No” (on General health)"

test "deleting a lead-in is refused, naming each condition about it, picked or not" {
  set_time_limit(120s)
  tab = open_bicycle_study()
  press(tab, "Remove General health")
  saved = saved_text(tab)
  inspect(tab, "Has a bicycle")
  press(tab, "Delete")
  expect in_the_way(tab) == [on_kept, on_health] and saved_text(tab) == saved
}

test "a deleted question takes its pick and its condition along, and one Undo brings all back" {
  set_time_limit(120s)
  tab = open_bicycle_study()
  owners = lit_by_house(tab, "Where it is kept")
  inspect(tab, "Where it is kept")
  press(tab, "Delete")
  expect total(tab) == "0.46" and tab.count(css("dialog, .left-out, .results .untested")) == 0
  press(tab, "Undo")
  expect tab.texts(css(".picked:last-child :is(.title, .only-if)"))
    == ["Where it is kept", "Only if Has a bicycle: Yes"]
  expect lit_by_house(tab, "Where it is kept") == owners and owners.sum() == 72
}

test "the bank's questions can't be edited or deleted" {
  tab = open_tab("/")
  press(tab, "How is your health in general?")
  expect tab.texts(css(".details footer button")) == ["Add to tray"]
}

fn start_editing(tab: BrowserTab, title: Str) {
  inspect(tab, title)
  press(tab, "Edit")
}

fn save_and_close(tab: BrowserTab) {
  press(tab, "Save")
  press(tab, "Close")
}

test "conditions follow a renamed question and choice, and each edit is one step for Undo" {
  set_time_limit(120s)
  tab = open_bicycle_study()
  (owners, conditions) = (lit_by_house(tab, "Where it is kept"), tab.texts(css(".only-if")))
  start_editing(tab, "Has a bicycle")
  expect tab.value("Expected % for choice 2") == "70"
  tab.type("Title", "Owns a bicycle")
  tab.type("Seconds to ask", "10")
  tab.type("Choice 1", "I do")
  save_and_close(tab)
  expect tab.texts(css(".only-if"))
    == ["Only if Owns a bicycle: No", "Only if Owns a bicycle: I do"]
  expect lit_by_house(tab, "Where it is kept") == owners and total(tab) == "0.98"

  start_editing(tab, "Owns a bicycle")
  for number in 1..=2 { tab.type("Expected % for choice {number}", "50") }
  save_and_close(tab)
  expect reaches(tab) == [240, 120, 120] and total(tab) == "1.16"

  // An edit that changes nothing isn't a step.
  start_editing(tab, "Owns a bicycle")
  save_and_close(tab)
  for _ in 0..2 { press(tab, "Undo") }
  expect total(tab) == "0.82" and tab.texts(css(".only-if")) == conditions
  expect lit_by_house(tab, "Where it is kept") == owners
}

type Harm = written | after_follow_up | before_lead_in | choice_removed

test "an edit is refused, naming just the conditions that it would break" {
  set_time_limit(120s)
  (tab, harm) = (open_bicycle_study(), each(Harm.all))
  saved = saved_text(tab)
  start_editing(tab, if harm == :before_lead_in { "Where it is kept" } else { "Has a bicycle" })
  tab.type("Title", "Renamed")
  match harm {
    :written => press(tab, "A written answer")
    :after_follow_up => tab.type("Place", "After Saw a doctor")
    :before_lead_in => tab.type("Place", "After Age")
    :choice_removed => {
      press(tab, "Remove choice 1")
      press(tab, "Add a choice")
      tab.type("Choice 2", "Several")
      tab.type("Expected % for choice 2", "30")
    }
  }

  press(tab, "Save")
  expected: List<Text> = match harm {
    :written => [on_kept, on_health]
    :after_follow_up => [on_health]
    :before_lead_in | :choice_removed => [on_kept]
  }

  expect in_the_way(tab) == expected
  expect tab.value("Title") == "Renamed" and saved_text(tab) == saved
}

test "an edit to a question that another tab has deleted is refused, even if it wrote another" {
  set_time_limit(120s)
  first = open_tab("/")
  write(first, Typed { title: "Pets" })
  start_editing(first, "Pets")
  first.type("Seconds to ask", "99")

  // This stands in for a tab of the same browser, whose save may go unheard.
  second = open_tab("/", browser: "other")
  save_text(second, saved_text(first))
  inspect(second, "Pets")
  press(second, "Delete")
  write(second, Typed { title: "Pets" })
  theirs = saved_text(second)
  save_text(first, theirs, is_heard: each(true, false))
  press(first, "Save")
  expect first.is_visible("This question has been deleted, so your edit can’t be saved.")
  expect first.value("Seconds to ask") == "99" and saved_text(first) == theirs
}

test "two tabs that edit one question at once each keep what they changed" {
  set_time_limit(120s)
  (first, second) = (open_bicycle_study(), open_tab("/"))
  for tab in [first, second] { start_editing(tab, "Has a bicycle") }
  first.type("Seconds to ask", "10")
  second.type("Choice 1", "I do")
  second.type("Title", "Owns a bicycle")
  for tab in [second, first] { save_and_close(tab) }
  expect titles(first)[0] == "Owns a bicycle" and total(second) == "0.98"
  expect first.texts(css(".only-if"))[1] == "Only if Owns a bicycle: I do"
}

test "no run of random steps from an open edit makes the page panic" {
  set_time_limit(240s)
  tab = open_bicycle_study()
  start_editing(tab, "Has a bicycle")
  tab.run_random_steps(60)
}
