// The designer's questions outlast Start over, and edits to the bank.
import test_tabs { css }
import ./designer { lit_by_house, open_bicycle_study, press, titles }

with test_tabs

test "starting over keeps my questions and the conditions on them, and clears the rest" {
  set_time_limit(120s)
  tab = open_bicycle_study()
  owners = lit_by_house(tab, "Where it is kept")
  press(tab, "Start over")
  tab.reload()
  expect titles(tab).is_empty() and tab.is_disabled("Start over")
  expect tab.is_visible("75 questions to choose from")
  tab.type("Search the bank", "general health")
  expect tab.texts(css(".added, .reach")) == ["+0.32", "240"]
  tab.type("Search the bank", "where kept")
  expect tab.texts(css(".added, .reach")) == ["+0.60", "72"]
  press(tab, "Add Where it is kept")
  expect lit_by_house(tab, "Where it is kept") == owners
}
