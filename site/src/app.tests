// The page as a whole.
import test_tabs { open_tab }

with test_tabs

test "no run of random steps makes the page panic" {
  set_time_limit(240s)
  tab = open_tab("/")
  tab.click("Try a commuting study")
  tab.run_random_steps(60)
}
