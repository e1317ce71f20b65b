// What the page says while it has changes that it couldn't save.
import test_tabs { BrowserTab, css, open_tab, role, wait }
import ./designer { Typed, expect_in_sight, press, titles, total, write }

with test_tabs

fn is_warned(tab: BrowserTab) -> Bool { tab.texts(role(:alert)).any(it => it.contains("saved")) }

fn dismiss_all(tab: BrowserTab) {
  while tab.is_visible("Dismiss") { press(tab, "Dismiss") }
}

fn open_with_pets_unsaved() -> BrowserTab {
  tab = open_tab("/")
  tab.set_storage_full(true)
  write(tab, Typed { title: "Pets", seconds: 5 })
  expect is_warned(tab)
  dismiss_all(tab)
  tab
}

test "the warning stays while storage is full, and goes once everything is saved" {
  set_time_limit(120s)
  tab = open_with_pets_unsaved()
  write(tab, Typed { title: "Bikes", seconds: 5 })
  wait(1m)
  for width in [390, 1400] {
    tab.resize(width, 800)
    expect is_warned(tab)
    expect_in_sight(tab, role(:alert), width, 800)
  }

  tab.set_storage_full(false)
  press(tab, "Add Falls")
  expect not is_warned(tab)
  tab.reload()
  expect tab.texts(css(".picked .title")) == ["Falls", "Pets", "Bikes"] and total(tab) == "0.61"
}

test "a tab that can't save over another's work goes on saying so" {
  set_time_limit(120s)
  first = open_with_pets_unsaved()
  first.set_storage_full(false)
  press(open_tab("/"), "Add Falls")
  write(first, Typed { title: "Bikes", seconds: 5 })
  expect is_warned(first) and titles(first) == ["Pets", "Bikes"]
  first.reload()
  expect not is_warned(first) and titles(first) == ["Age", "Falls"]
}
