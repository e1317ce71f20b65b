import test_tabs { css, open_tab }
import ../testing/designer {
  lit_by_house, open_bicycle_study, open_with_two_picks, picks, press, titles, total,
}
import ../testing/saves { save_text }

with test_tabs

test "adding a question pulls in its lead-ins, and takes them all out of the results" {
  tab = open_tab("/")
  expect total(tab) == "0.00" and tab.is_visible("Add Place of work")
  tab.click("Add Way of getting to work")
  expect titles(tab) == ["Age", "Main activity", "Place of work", "Way of getting to work"]
  expect tab.texts(css(".lines .cost")) == ["0.16", "0.54", "0.22", "0.23"]
  expect total(tab) == "1.16" and not tab.is_visible("Add Place of work")
  expect tab.texts(css(".tally")) == ["69 questions to choose from, and 4 already in your tray"]
}

test "a result gets cheaper once its lead-ins are in the tray" {
  tab = open_tab("/")
  tab.type("Search the bank", "meal breaks")
  expect tab.texts(css(".added")) == ["+0.96"]
  tab.type("Search the bank", "")
  tab.click("Add Way of getting to work")
  tab.type("Search the bank", "meal breaks")
  expect tab.texts(css(".added")) == ["+0.26"] and tab.is_visible("down from 0.96")
  expect tab.texts(css(".way .paid")) == ["Age", "Main activity"]
  tab.click("Add Weekly hours")
  expect tab.is_visible("Every question that matches is already in your tray.")
}

test "a shared lead-in is counted once" {
  tab = open_with_two_picks()
  expect total(tab) == "1.42"
  expect tab.texts(css(".split-up span")) == ["Picks 0.49", "Lead-ins 0.93", "3.58 left"]
  expect tab.is_visible("Asking shared lead-ins only once saves 0.70 min.")
  expect tab.texts(css(".lines small")) == [
    "Asked of 240 · shared by 2 picks",
    "Asked of 181 · shared by 2 picks",
    "Asked of 111",
    "Asked of 111 · leads to Way of getting to work",
    "Asked of 93",
  ]
}

test "removing a pick takes out only the lead-ins that nothing else needs" {
  tab = open_with_two_picks()
  expect tab.attribute("Remove Way of getting to work", "data-tip")
    == "Remove it, and free 0.45 min"
  tab.click("Remove Way of getting to work")
  expect titles(tab) == ["Age", "Main activity", "Weekly hours"] and total(tab) == "0.96"
}

test "a lead-in that's kept outlasts what it led to" {
  tab = open_with_two_picks()
  tab.click("Keep Place of work")
  expect total(tab) == "1.42"
  tab.click("Remove Way of getting to work")
  expect picks(tab) == ["Weekly hours", "Place of work"]
}

test "a pick that's removed stays for as long as another needs it" {
  tab = open_with_two_picks()
  tab.click("Keep Main activity")
  tab.click("Remove Main activity")
  expect tab.is_visible(
    "Main activity stays as a lead-in to Weekly hours and Way of getting to work."
  )
  expect titles(tab).size == 5
}

test "the budget marks the results that wouldn't fit, and a tray that doesn't" {
  tab = open_with_two_picks()
  tab.type("Search the bank", "wellbeing")
  expect not tab.is_visible("over budget")
  tab.type("Budget", "3")
  expect tab.is_visible("over budget") and tab.is_visible("1.58 left")
  tab.click("Add Wellbeing scale")
  expect tab.is_visible("0.68 over")
}

test "starting over can be undone, and Undo leaves the budget alone" {
  tab = open_with_two_picks()
  tab.click("Start over")
  tab.type("Budget", "9")
  expect total(tab) == "0.00"
  tab.click("Undo")
  expect total(tab) == "1.42" and tab.value("Budget") == "9"
  tab.click("Undo")
  expect total(tab) == "1.16"
  tab.click("Redo")
  expect total(tab) == "1.42"
}

test "starting over keeps my questions and the conditions on them, and clears the rest" {
  set_time_limit(120s)
  tab = open_bicycle_study()
  owners = lit_by_house(tab, "Where it is kept")
  press(tab, "Start over")
  tab.reload()
  expect titles(tab).is_empty() and tab.is_disabled("Start over")
  expect tab.is_visible("75 questions to choose from")
  tab.type("Search the bank", "general health")
  expect tab.texts(css(".added, .reach")) == ["+0.32", "240"]
  tab.type("Search the bank", "where kept")
  expect tab.texts(css(".added, .reach")) == ["+0.60", "72"]
  press(tab, "Add Where it is kept")
  expect lit_by_house(tab, "Where it is kept") == owners
}

test "a double click adds one question" {
  set_time_limit(120s)
  tab = open_tab("/")
  tab.double_click("Add Age")
  expect titles(tab) == ["Age"]
}

test "the download has the time, the lead-ins and the designer's own conditions" {
  tab = open_tab("/")
  save_text(
    tab,
    `{"picks":["HOURS"],"filters":[{"question":"HOURS","lead_in":"ACTIVITY","answers":[1]}]}`,
  )
  tab.click("Download the questionnaire")
  [file] = tab.downloads() else panic("there's one download")
  text = file.text()
  expect text.contains("It takes 0.76 min") and text.contains("Q2. Main activity (lead-in)")
  expect text.contains(
    "Q3. Weekly hours\nASK IF Q2 is Employee or Self-employed\nAND IF Q2 is Self-employed\n"
  )
}

test "on a phone the page fits, and the tray opens from a bar" {
  set_time_limit(120s)
  tab = open_tab("/")
  tab.resize(390, 800)
  tab.click("Add Goes to school")
  expect not tab.overflows_horizontally(css("html"))
  expect tab.texts(css(".dock > span, .dock > b")) == ["Your tray: 2 questions", "0.21 of 5 min"]
  tab.click("Open the tray")
  expect tab.texts(css(".drawer .title")) == ["Age", "Goes to school"]
  tab.click("Remove Goes to school")
  tab.click("Back to the results")
  expect tab.texts(css(".dock > b")) == ["0.00 of 5 min"]
}

// The picks take 2,949 s and their lead-ins 5,550 s. A minute of budget is 6,000 s.
test "the meter is drawn against the budget, or against the total once that's more" {
  tab = open_with_two_picks()
  expect tab.attribute(css(".meter .wanted"), "style") == "width: 9.8%;"
  expect tab.attribute(css(".meter .lead-in"), "style") == "width: 18.5%;"
  tab.type("Budget", "1")
  expect tab.attribute(css(".meter .wanted"), "style") == "width: 34.6%;"
  expect tab.attribute(css(".overrun"), "style") == "width: 29.4%;"
}
