import test_tabs { css, open_tab }
import ../testing/designer { apply_condition, download, inspect_result, total }

with test_tabs

const on_age = "Age would have to be “16 years or more” (for Main activity) and “5 to 15 years” (for Goes to school)."

test "a clash of the bank's conditions names the designer's one that pulled it in" {
  tab = open_tab("/")
  inspect_result(tab, "homework")
  apply_condition(tab, "Main activity", ["Studying"])
  apply_condition(tab, "Born abroad", ["Yes"])
  why = "{on_age} The clash is pulled in by your condition “Main activity: Studying” (on Homework)."
  mark = "Nobody could reach this. {why}"
  expect tab.texts(css(".details .clash")) == [mark] and tab.texts(css(".results .clash")) == [mark]
  tab.click("Add to tray")
  expect tab.texts(css(".lines .clash")) == [mark] and total(tab) == "0.95"
  expect download(tab).contains("\nNOBODY COULD REACH THIS. {why}\n")

  tab.click("Homework")
  tab.click("Drop the condition on Main activity")
  tab.click("Close")
  expect tab.count(css(".clash")) == 0 and tab.texts(css(".picked small")) == ["Asked of 3"]
  expect total(tab) == "0.41"
}

test "a condition on a lead-in is named as being there, and one that pulls in no clash isn't" {
  tab = open_tab("/")
  inspect_result(tab, "taught")
  apply_condition(tab, "Main activity", ["Studying"])
  tab.click("Close")
  tab.type("Search the bank", "schooltrip")
  expect tab.texts(css(".results .clash")) == [
    "Nobody could reach this. {on_age} The clash is pulled in by your condition “Main activity: Studying” (on Goes to school).",
  ]

  inspect_result(tab, "taught")
  tab.click("Drop the condition on Main activity")
  tab.click("Close")
  inspect_result(tab, "termjob")
  apply_condition(tab, "Born abroad", ["Yes"])
  expect tab.texts(css(".details .clash")) == ["Nobody could reach this. {on_age}"]
}

test "two conditions that each pull in the clash are both named" {
  tab = open_tab("/")
  inspect_result(tab, "homework")
  apply_condition(tab, "Main activity", ["Studying"])
  apply_condition(tab, "Shift work", ["No"])
  expect tab.texts(css(".details .clash"))[0].ends_with(
    "by your conditions “Main activity: Studying” (on Homework) and “Shift work: No” (on Homework)."
  )
}
