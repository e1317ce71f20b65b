import test_tabs { BrowserTab, css, open_tab, wait }
import ../testing/saves { save_text }

with test_tabs

fn caption(tab: BrowserTab) -> List<Text> { tab.texts(css(".caption > *")) }

fn lit(tab: BrowserTab) -> (Int, Int) {
  (tab.count(css(".person.asked")), tab.count(css(".person.screened_out")))
}

test "the street has everyone in it, and 59 of them are children" {
  tab = open_tab("/")
  expect tab.count(css(".house")) == 100 and tab.count(css(".person")) == 240
  expect tab.count(css(".person.child")) == 59 and lit(tab) == (0, 0)
}

test "pointing at a result lights up those who'd be asked it, until the pointer leaves" {
  tab = open_tab("/")
  tab.hover("Add Way of getting to work")
  expect caption(tab)
    == ["Way of getting to work", "93 asked it", "147 asked only lead-ins", "0 asked nothing"]
  expect lit(tab) == (93, 147) and tab.count(css(".child.asked")) == 0
  tab.hover(css("h1"))
  expect lit(tab) == (0, 0)
}

test "lead-ins that are already in the tray aren't held against a result" {
  tab = open_tab("/")
  tab.click("Add Weekly hours")
  tab.hover(css("h1"))
  expect caption(tab)
    == ["Your tray", "111 asked a pick", "129 asked only lead-ins", "0 asked nothing"]
  tab.focus("Add Way of getting to work")
  expect caption(tab)[1..] == ["93 asked it", "18 asked only new lead-ins", "129 asked nothing new"]
  expect lit(tab) == (93, 18)
}

test "pointing at a lead-in in the tray shows who hears it" {
  tab = open_tab("/")
  tab.click("Add Weekly hours")
  tab.hover("Keep Main activity")
  expect lit(tab) == (181, 59)
}

test "the street goes back to the tray when a search takes away the row that was pointed at" {
  tab = open_tab("/")
  tab.click("Add Weekly hours")
  tab.focus("Search the bank")
  tab.hover("Add Has staff")
  for _ in 0..3 { tab.press("z") }
  tab.hover(css("h1"))
  expect caption(tab)[..2] == ["Your tray", "111 asked a pick"]
}

type Removal =
  | result_added
  | result_searched_away
  | result_added_elsewhere
  | line_undone
  | line_removed_elsewhere
  | drawer_closed

test "however a row goes from under the pointer, the street lets go of it" {
  set_time_limit(120s)
  (tab, removal) = (open_tab("/"), each(Removal.all))
  tab.click("Add Weekly hours")
  tab.type("Search the bank", "landlord")
  tab.click("Add Landlord’s repairs")
  tab.type("Search the bank", "falls")
  if removal == :drawer_closed {
    tab.resize(900, 700)
    tab.click("Open the tray")
  }

  wait(1s)
  is_result = removal is :result_added | :result_searched_away | :result_added_elsewhere
  tab.hover(if is_result { "Add Falls" } else { "Remove Landlord’s repairs" })
  expect caption(tab)[0] == if is_result { "Falls" } else { "Landlord’s repairs" }
  match removal {
    :result_added => tab.click("Add Falls")
    :result_searched_away => tab.press("z")
    :result_added_elsewhere => save_text(tab, `{"picks":["FALLS"]}`)
    :line_undone => tab.press_in("Budget", "ctrl+z")
    :line_removed_elsewhere => save_text(tab, `{"picks":["HOURS"]}`)
    :drawer_closed => tab.press("escape")
  }

  tab.hover(css("h1"))
  expect caption(tab)[0] == "Your tray"
}
