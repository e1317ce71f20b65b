// What has to hold on every screen. A new dialog belongs in `Screen`.
import test_tabs { BrowserTab, css, open_tab, wait }

with test_tabs

type Screen = wide | narrow | drawer | details | details_over_drawer | visit

// The tray has the commuting study, as one step that can be undone.
fn open(screen: Screen) -> BrowserTab {
  tab = open_tab("/")
  tab.click("Try a commuting study")
  wait(1s)
  if screen is :narrow | :drawer | :details_over_drawer { tab.resize(900, 700) }
  if screen is :drawer | :details_over_drawer { tab.click("Open the tray") }
  wait(1s)
  if screen is :details | :details_over_drawer { tab.click("Drop-off on the way to work") }
  if screen == :visit { tab.click("Visit number 1") }
  tab
}

fn has_picks(tab: BrowserTab) -> Bool { (tab.stored(:local, "draft") else "").contains("MODE") }

test "the keys undo and redo on every screen" {
  set_time_limit(120s)
  tab = open(each(Screen.all))
  expect has_picks(tab)
  tab.press("ctrl+z")
  expect not has_picks(tab)
  tab.press("ctrl+shift+z")
  expect has_picks(tab)
}
