// The keyboard's shortcuts, and that undo and redo do nothing while a form is being filled in.
// screens.tests tries those two on every other screen.
import test_tabs { BrowserTab, css, open_tab }
import ./testing/designer {
  Typed, fill, inspect, picks, press, reaches, start_condition, titles, total, write,
}
import ./testing/saves { saved_text }

with test_tabs

test "the example is one step, which the keys undo and redo" {
  tab = open_tab("/")
  tab.click("Try a commuting study")
  expect picks(tab) == ["Way of getting to work", "Journey time", "Drop-off on the way to work"]
  tab.press("ctrl+z")
  expect tab.count(css(".picked")) == 0
  tab.press("ctrl+shift+z")
  expect tab.count(css(".picked")) == 3
  tab.press("/")
  expect tab.is_focused("Search the bank") and tab.value("Search the bank") == ""
}

test "in a narrow window, the keys undo starting over" {
  tab = open_tab("/")
  tab.click("Try a commuting study")
  tab.resize(900, 800)
  tab.click("Open the tray")
  tab.click("Start over")
  tab.press("ctrl+z")
  expect tab.count(css(".drawer .picked")) == 3
}

test "in a field of the form, the undo keys and the slash are for typing" {
  set_time_limit(120s)
  tab = open_tab("/")
  press(tab, "Add Age")
  press(tab, "Write a question")
  for key in ["ctrl+z", "/"] { tab.press(key) }
  expect titles(tab) == ["Age"] and tab.value("Title") == "/"
}

test "Ctrl+Z after removing a choice doesn't delete the question before" {
  set_time_limit(120s)
  tab = open_tab("/")
  write(tab, Typed { title: "Has a bicycle", seconds: 6, choices: [("Yes", 30), ("No", 70)] })
  fill(tab, Typed { title: "Pets", choices: [("Cat", 50), ("Dog", 30), ("Fish", 20)] })
  press(tab, "Remove choice 3")
  tab.press("ctrl+z")
  press(tab, "Add a choice")
  tab.type("Choice 3", "Fish")
  tab.type("Expected % for choice 3", "20")
  press(tab, "Save")
  expect titles(tab) == ["Has a bicycle", "Pets"] and total(tab) == "0.64"
  tab.press("ctrl+z")
  expect titles(tab) == ["Has a bicycle"] and total(tab) == "0.24"
}

test "Ctrl+Z after ticking the wrong box doesn't delete a question" {
  set_time_limit(120s)
  tab = open_tab("/")
  press(tab, "Add Weekly hours")
  write(tab, Typed { title: "Pets", seconds: 5 })
  inspect(tab, "Weekly hours")
  tab.type("Add a condition on", "Main activity")
  for label in ["Self-employed", "Employee"] { tab.click(label) }
  tab.press("ctrl+z")
  press(tab, "Employee")
  press(tab, "Ask only these people")
  expect picks(tab) == ["Weekly hours", "Pets"]
  expect reaches(tab)[2] == 25 and total(tab) == "0.96"
  tab.press("ctrl+z")
  expect tab.count(css(".designers-condition")) == 0 and total(tab) == "1.16"
}

// A new form belongs here. The last two have lost the control that had the focus.
type Filling = new_question | edit_question | boxes | range | over_drawer | row_removed | rows_full

// Writing Pets is there to undo, and adding Falls to redo.
fn open_with_history() -> BrowserTab {
  tab = open_tab("/")
  write(tab, Typed { title: "Pets" })
  press(tab, "Add Falls")
  press(tab, "Undo")
  tab
}

fn start(tab: BrowserTab, filling: Filling) {
  if filling == :over_drawer {
    tab.resize(900, 700)
    press(tab, "Open the tray")
  }

  if filling is :new_question | :row_removed | :rows_full {
    press(tab, "Write a question")
  } else {
    inspect(tab, "Pets")
  }

  match filling {
    :new_question => {}
    :edit_question => press(tab, "Edit")
    :boxes | :over_drawer => tab.type("Add a condition on", "Born abroad")
    :range => tab.type("Add a condition on", "Age")
    :row_removed => press(tab, "Remove choice 2")
    :rows_full => for _ in 0..10 { press(tab, "Add a choice") }
  }
}

test "in any form, wherever the focus is, the keys leave the tray and its history alone" {
  set_time_limit(240s)
  tab = open_with_history()
  before = saved_text(tab)
  start(tab, each(Filling.all))

  // That's more presses of Tab than it takes to go round a form as it opens.
  for _ in 0..18 {
    for key in ["ctrl+z", "ctrl+shift+z", "meta+z"] {
      tab.press(key)
      expect saved_text(tab) == before
    }

    tab.press("tab")
  }

  press(tab, "Cancel")
  tab.press("ctrl+shift+z")
  expect saved_text(tab)?.contains("FALLS") == true
  for _ in 0..2 { tab.press("ctrl+z") }
  expect saved_text(tab)?.contains("Pets") == false
}

type Ending = applied | canceled | no_lead_in | closed | put_aside

test "the keys work again however a condition ends, and not before" {
  set_time_limit(120s)
  (tab, ending) = (open_with_history(), each(Ending.all))
  start(tab, :range)
  start_condition(tab, "Born abroad", ["Yes"])

  // The question form opens over the condition, which is still being filled in afterward.
  press(tab, "Edit")
  tab.press("escape")
  tab.press("ctrl+z")
  expect tab.is_checked("Yes") and titles(tab) == ["Pets"]
  match ending {
    :applied => press(tab, "Ask only these people")
    :canceled => press(tab, "Cancel")
    :no_lead_in => tab.type("Add a condition on", "Add a condition on an earlier question…")
    :closed => tab.press("escape")
    :put_aside => {
      press(tab, "Edit")
      tab.type("Place", "After Age")
      press(tab, "Save")
    }
  }

  before = saved_text(tab)
  tab.press("ctrl+z")
  expect saved_text(tab) != before and titles(tab).has("Pets") == (ending is :applied | :put_aside)
}
