// The page as a whole.
import test_tabs { BrowserTab, css, open_tab }
import ./testing/designer { picks, press, results, titles, total }

with test_tabs

// The time that a result adds, the note under that, and how many people are asked it.
fn figures(tab: BrowserTab, title: Str) -> List<Text> {
  row = results(tab).find(title) else panic("it's among the results")
  tab.texts(css(".results :is(.added, td:nth-child(2) small, .reach)"))[row * 3..][..3]
}

test "the README's example runs as it's shown" {
  set_time_limit(120s)
  tab = open_tab("/")
  press(tab, "Commuting")
  expect figures(tab, "Journey time") == ["+1.10", "0.93 is lead-ins", "93"]
  press(tab, "Add Way of getting to work")
  expect titles(tab) == ["Age", "Main activity", "Place of work", "Way of getting to work"]
  expect picks(tab) == ["Way of getting to work"] and total(tab) == "1.16"
  expect figures(tab, "Journey time") == ["+0.17", "down from 1.10", "93"]
  press(tab, "Add Journey time")
  expect total(tab) == "1.33" and tab.is_visible("Asking shared lead-ins only once saves 0.93 min.")
}

test "no run of random steps makes the page panic" {
  set_time_limit(240s)
  tab = open_tab("/")
  tab.click("Try a commuting study")
  tab.run_random_steps(60)
}
