// How a question that nobody could reach is marked, and which conditions are blamed.
import test_tabs { css, open_tab }
import ../testing/designer {
  apply_condition, apply_range, download, inspect_result, only_if, open_bicycle_study,
  open_weekly_hours, reaches, total,
}

with test_tabs

const on_age = "Age would have to be “16 years or more” (for Main activity) and “5 to 15 years” (for Goes to school)."

test "a clash of the bank's conditions names the designer's one that pulled it in" {
  tab = open_tab("/")
  inspect_result(tab, "homework")
  apply_condition(tab, "Main activity", ["Studying"])
  apply_condition(tab, "Born abroad", ["Yes"])
  why = "{on_age} The clash is pulled in by your condition “Main activity: Studying” (on Homework)."
  mark = "Nobody could reach this. {why}"
  expect tab.texts(css(".details .clash")) == [mark] and tab.texts(css(".results .clash")) == [mark]
  tab.click("Add to tray")
  expect tab.texts(css(".lines .clash")) == [mark] and total(tab) == "0.95"
  expect download(tab).contains("\nNOBODY COULD REACH THIS. {why}\n")

  tab.click("Homework")
  tab.click("Drop the condition on Main activity")
  tab.click("Close")
  expect tab.count(css(".clash")) == 0 and tab.texts(css(".picked small")) == ["Asked of 3"]
  expect total(tab) == "0.41"
}

test "a condition on a lead-in is named as being there, and one that pulls in no clash isn't" {
  tab = open_tab("/")
  inspect_result(tab, "taught")
  apply_condition(tab, "Main activity", ["Studying"])
  tab.click("Close")
  tab.type("Search the bank", "schooltrip")
  expect tab.texts(css(".results .clash")) == [
    "Nobody could reach this. {on_age} The clash is pulled in by your condition “Main activity: Studying” (on Goes to school).",
  ]

  inspect_result(tab, "taught")
  tab.click("Drop the condition on Main activity")
  tab.click("Close")
  inspect_result(tab, "termjob")
  apply_condition(tab, "Born abroad", ["Yes"])
  expect tab.texts(css(".details .clash")) == ["Nobody could reach this. {on_age}"]
}

test "two conditions that each pull in the clash are both named" {
  tab = open_tab("/")
  inspect_result(tab, "homework")
  apply_condition(tab, "Main activity", ["Studying"])
  apply_condition(tab, "Shift work", ["No"])
  expect tab.texts(css(".details .clash"))[0].ends_with(
    "by your conditions “Main activity: Studying” (on Homework) and “Shift work: No” (on Homework)."
  )
}

test "a condition that clashes marks the question and what follows from it, until it's undone" {
  tab = open_weekly_hours()
  apply_range(tab, "Age", 0, 15)
  expect tab.texts(css(".needed-for")) == ["Main activity", "Weekly hours (your condition)"]
  tab.click("Close")
  tab.type("Search the bank", "longer hours")
  note = "Nobody could reach this. Age would have to be “16 years or more” (for Main activity) and “up to 15 years” (for Weekly hours)."
  expect tab.texts(css(".lines .clash")) == [note] and tab.texts(css(".results .clash")) == [note]
  tab.click("Undo")
  expect tab.count(css(".clash")) == 0
}

test "a condition that repeats the bank's is named once in a clash, and isn't blamed on the designer" {
  tab = open_tab("/")
  tab.click("Add Job in term time")
  tab.click("Main activity")
  apply_range(tab, "Age", 16, 99)
  tab.click("Close")
  tab.click("Job in term time")
  expect tab.texts(css(".lines .only-if")) == ["Only if Age: 16 years or more"]
  expect tab.texts(css(".needed-for")) == ["Main activity", "Goes to school"]
}

test "two conditions that each clash on one lead-in are both shown" {
  tab = open_weekly_hours()
  apply_range(tab, "Age", 0, 15)
  tab.click("Close")
  tab.click("Add Wants more hours")
  tab.click("Wants more hours")
  apply_range(tab, "Age", 0, 10)
  expect tab.texts(css(".needed-for")) == [
    "Main activity",
    "Weekly hours (your condition)",
    "Main activity",
    "Wants more hours (your condition)",
  ]
  expect tab.count(css(".lines li:last-child .clash")) == 2
}

test "the designer isn't blamed for a question that the bank itself puts out of reach" {
  tab = open_tab("/")
  tab.click("Add Job in term time")
  tab.click("Main activity")
  apply_range(tab, "Age", 30, 60)
  tab.click("Close")
  tab.click("Job in term time")
  expect tab.texts(css(".needed-for")) == ["Main activity", "Goes to school"]
  tab.click("Close")
  expect download(tab).contains("be “16 years or more” (for Main activity) and “5 to")
}

test "each condition that the designer would have to drop is shown" {
  tab = open_tab("/")
  tab.click("Add Cycling to work after 70")
  for title in ["Main activity", "Way of getting to work"] {
    tab.click(title)
    apply_range(tab, "Age", 30, 60)
    tab.click("Close")
  }

  tab.click("Cycling to work after 70")
  expect tab.texts(css(".needed-for")) == [
    "Cycling to work after 70",
    "Main activity (your condition)",
    "Cycling to work after 70",
    "Way of getting to work (your condition)",
  ]
}

test "a clash about a question of mine is marked" {
  set_time_limit(120s)
  tab = open_bicycle_study()
  only_if(tab, "Where it is kept", "General health", ["Good"])
  expect reaches(tab) == [240, 168, 0] and total(tab) == "0.46"
  [mark] = tab.texts(css(".lines .clash")) else panic("there's one")
  expect mark.contains(
    "Has a bicycle would have to be “No” (for General health) and “Yes” (for Where it is kept)."
  )
}

test "a clash among three conditions is drawn, and they're marked in the funnel" {
  tab = open_tab("/")
  inspect_result(tab, "travel pass cycle")
  expect tab.texts(css(".needed-for")) == ["Season ticket", "Bus lanes", "Bicycle parking"]
  expect tab.count(css(".funnel .blamed")) == 3 and tab.texts(css(".funnel b")).last() == "0"

  // The columns are Car, Bus, Train, Bicycle and On foot.
  filled = [1, 2, 3, 4, 5].map(column => tab.count(css(".strip .accepted:nth-child({column})")))
  expect filled == [0, 2, 2, 2, 0]
}
