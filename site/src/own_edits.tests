// Editing and deleting the designer's questions. views/refusal.tests has the changes that would
// break a condition, and tabs.tests those that meet another tab's.
import test_tabs { css, open_tab }
import ./testing/designer {
  inspect, lit_by_house, open_bicycle_study, press, reaches, save_and_close, start_editing, total,
}

with test_tabs

test "a deleted question takes its pick and its condition along, and one Undo brings all back" {
  set_time_limit(120s)
  tab = open_bicycle_study()
  owners = lit_by_house(tab, "Where it is kept")
  inspect(tab, "Where it is kept")
  press(tab, "Delete")
  expect total(tab) == "0.46" and tab.count(css("dialog, .left-out, .results .untested")) == 0
  press(tab, "Undo")
  expect tab.texts(css(".picked:last-child :is(.title, .only-if)"))
    == ["Where it is kept", "Only if Has a bicycle: Yes"]
  expect lit_by_house(tab, "Where it is kept") == owners and owners.sum() == 72
}

test "the bank's questions can't be edited or deleted" {
  tab = open_tab("/")
  press(tab, "How is your health in general?")
  expect tab.texts(css(".details footer button")) == ["Add to tray"]
}

test "conditions follow a renamed question and choice, and each edit is one step for Undo" {
  set_time_limit(120s)
  tab = open_bicycle_study()
  (owners, conditions) = (lit_by_house(tab, "Where it is kept"), tab.texts(css(".only-if")))
  start_editing(tab, "Has a bicycle")
  expect tab.value("Expected % for choice 2") == "70"
  tab.type("Title", "Owns a bicycle")
  tab.type("Seconds to ask", "10")
  tab.type("Choice 1", "I do")
  save_and_close(tab)
  expect tab.texts(css(".only-if"))
    == ["Only if Owns a bicycle: No", "Only if Owns a bicycle: I do"]
  expect lit_by_house(tab, "Where it is kept") == owners and total(tab) == "0.98"

  start_editing(tab, "Owns a bicycle")
  for number in 1..=2 { tab.type("Expected % for choice {number}", "50") }
  save_and_close(tab)
  expect reaches(tab) == [240, 120, 120] and total(tab) == "1.16"

  // An edit that changes nothing isn't a step.
  start_editing(tab, "Owns a bicycle")
  save_and_close(tab)
  for _ in 0..2 { press(tab, "Undo") }
  expect total(tab) == "0.82" and tab.texts(css(".only-if")) == conditions
  expect lit_by_house(tab, "Where it is kept") == owners
}

test "no run of random steps from an open edit makes the page panic" {
  set_time_limit(240s)
  tab = open_bicycle_study()
  start_editing(tab, "Has a bicycle")
  tab.run_random_steps(60)
}
