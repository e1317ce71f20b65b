// Editing and deleting the designer's questions on the page.
import test_tabs { css, open_tab }
import ./designer { in_the_way, inspect, lit_by_house, open_bicycle_study, press, total }

with test_tabs

const on_kept: Text = "“Has a bicycle: Yes” (on Where it is kept)"
const on_health: Text = "“Has a bicycle: No” (on General health)"

test "deleting a lead-in is refused, naming each condition about it, picked or not" {
  set_time_limit(120s)
  tab = open_bicycle_study()
  press(tab, "Remove General health")
  saved = tab.stored(:local, "draft")
  inspect(tab, "Has a bicycle")
  press(tab, "Delete")
  expect in_the_way(tab) == [on_kept, on_health] and tab.stored(:local, "draft") == saved
}

test "a deleted question takes its pick and its condition along, and one Undo brings all back" {
  set_time_limit(120s)
  tab = open_bicycle_study()
  owners = lit_by_house(tab, "Where it is kept")
  inspect(tab, "Where it is kept")
  press(tab, "Delete")
  expect total(tab) == "0.46" and tab.count(css("dialog, .left-out, .results .untested")) == 0
  press(tab, "Undo")
  expect tab.texts(css(".picked:last-child :is(.title, .only-if)"))
    == ["Where it is kept", "Only if Has a bicycle: Yes"]
  expect lit_by_house(tab, "Where it is kept") == owners and owners.sum() == 72
}

test "the bank's questions can't be edited or deleted" {
  tab = open_tab("/")
  press(tab, "How is your health in general?")
  expect tab.texts(css(".details footer button")) == ["Add to tray"]
}
