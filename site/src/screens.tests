// What has to hold on every screen. A new dialog belongs in `Screen`.
import test_tabs { BrowserTab, css, open_tab, role, wait }
import ./data/library
import ./rules/draft { Draft }
import ./testing/designer { expect_in_sight }
import ./testing/saves { saved_draft }

with test_tabs

type Screen = wide | narrow | drawer | details | details_over_drawer | visit | writing

// There are two steps to undo: the commuting study, and then keeping Age.
fn open(screen: Screen, is_storage_full: Bool = false) -> BrowserTab {
  tab = open_tab("/")
  tab.set_storage_full(is_storage_full)
  tab.click("Try a commuting study")
  wait(1s)
  tab.click("Keep Age")
  if screen is :narrow | :drawer | :details_over_drawer { tab.resize(900, 700) }
  if screen is :drawer | :details_over_drawer { tab.click("Open the tray") }
  wait(1s)
  if screen is :details | :details_over_drawer { tab.click("Drop-off on the way to work") }
  if screen == :visit { tab.click("Visit number 1") }
  if screen == :writing { tab.click("Write a question") }
  tab
}

// shortcuts.tests has the keys in a form.
test "the keys undo and redo one step on every screen but a form" {
  set_time_limit(120s)
  tab = open(each(Screen.all.filter(it => it != :writing)))
  expect saved_draft(tab) == Draft { picks: library.example_picks + ["AGE"] }
  tab.press("ctrl+z")
  expect saved_draft(tab) == Draft { picks: library.example_picks }
  tab.press("ctrl+shift+z")
  expect saved_draft(tab) == Draft { picks: library.example_picks + ["AGE"] }
}

// These are the bars that stay put at the bottom of each screen, while the rest scrolls behind.
table bottom_bar(screen: Screen) -> Str? {
  :narrow                          => ".dock"
  :drawer                          => ".back"
  :details or :details_over_drawer => ".details footer"
  :writing                         => ".writing footer"
  :wide or :visit                  => none
}

test "Tab never leaves the focus behind a bar" {
  set_time_limit(240s)
  screen = each(Screen.all)
  bar = bottom_bar(screen) else return
  tab = open(screen)
  tab.resize(if screen == :details { 1280 } else { 900 }, 520)
  if screen is :details | :details_over_drawer { tab.type("Add a condition on", "Main activity") }
  for _ in 0..30 {
    tab.press("tab")
    if tab.count(css(":is(button, input, select):focus:not({bar}, {bar} *)")) == 0 { continue }
    expect not tab.bounding_box(css(":focus")).overlaps(tab.bounding_box(css(bar)))
  }
}

fn expect_warning(tab: BrowserTab, width: Int, height: Int) {
  tab.resize(width, height)
  wait(1s)
  expect tab.texts(role(:alert))
    == ["Your changes aren’t saved. Reloading or closing this tab will lose them."]
  expect_in_sight(tab, role(:alert), width, height)
}

test "the warning of unsaved changes is in sight on every screen, and covers no dialog" {
  set_time_limit(240s)
  screen = each(Screen.all)
  tab = open(screen, is_storage_full: true)
  for (width, height) in [(1400, 650), (600, 400), (390, 650), (320, 560)] {
    expect_warning(tab, width, height)
    for box in tab.bounding_boxes(css(if screen is :wide | :narrow { "h1" } else { "dialog" })) {
      expect not box.overlaps(tab.bounding_box(role(:alert)))
      expect box.y + box.height <= F64(height)
    }
  }

  // Escape doesn't dismiss it, and it outlasts the dialogs and scrolling.
  for _ in 0..3 { tab.press("escape") }
  tab.focus("Add Rent")
  expect_warning(tab, 390, 650)
}

test "the warning comes up over a dialog that's already open" {
  set_time_limit(120s)
  tab = open(each(Screen.drawer, :details, :details_over_drawer, :visit))
  tab.set_storage_full(true)
  tab.press("ctrl+z")
  expect_warning(tab, 390, 650)
}
