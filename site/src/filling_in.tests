// The undo and redo keys, while a form is being filled in.
import test_tabs { css, open_tab }
import ./designer { Typed, fill, inspect, press, reaches, titles, total, write }

with test_tabs

test "Ctrl+Z after removing a choice doesn't delete the question before" {
  set_time_limit(120s)
  tab = open_tab("/")
  write(tab, Typed { title: "Has a bicycle", seconds: 6, choices: [("Yes", 30), ("No", 70)] })
  fill(tab, Typed { title: "Pets", choices: [("Cat", 50), ("Dog", 30), ("Fish", 20)] })
  press(tab, "Remove choice 3")
  tab.press("ctrl+z")
  press(tab, "Add a choice")
  tab.type("Choice 3", "Fish")
  tab.type("Expected % for choice 3", "20")
  press(tab, "Save")
  expect titles(tab) == ["Has a bicycle", "Pets"] and total(tab) == "0.64"
  tab.press("ctrl+z")
  expect titles(tab) == ["Has a bicycle"] and total(tab) == "0.24"
}

test "Ctrl+Z after ticking the wrong box doesn't delete a question" {
  set_time_limit(120s)
  tab = open_tab("/")
  press(tab, "Add Weekly hours")
  write(tab, Typed { title: "Pets", seconds: 5 })
  inspect(tab, "Weekly hours")
  tab.type("Add a condition on", "Main activity")
  for label in ["Self-employed", "Employee"] { tab.click(label) }
  tab.press("ctrl+z")
  press(tab, "Employee")
  press(tab, "Ask only these people")
  expect tab.texts(css(".picked .title")) == ["Weekly hours", "Pets"]
  expect reaches(tab)[2] == 25 and total(tab) == "0.96"
  tab.press("ctrl+z")
  expect tab.count(css(".own-condition")) == 0 and total(tab) == "1.16"
}
