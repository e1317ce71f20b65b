import test_tabs { BrowserTab, css, open_tab }
import ../testing/designer { picks, titles, total }
import ../testing/saves { save_text }

with test_tabs

// Age takes 960 s over the sample, Main activity 3,258, Place of work 1,332, the way of getting to
// work 1,395 and Weekly hours 1,554. A hundredth of a minute for each household is 60 s.
fn open_with_two_picks() -> BrowserTab {
  tab = open_tab("/")
  tab.click("Add Way of getting to work")
  tab.click("Add Weekly hours")
  tab
}

test "adding a question pulls in its lead-ins, and takes them all out of the results" {
  tab = open_tab("/")
  expect total(tab) == "0.00" and tab.is_visible("Add Place of work")
  tab.click("Add Way of getting to work")
  expect titles(tab) == ["Age", "Main activity", "Place of work", "Way of getting to work"]
  expect tab.texts(css(".lines .cost")) == ["0.16", "0.54", "0.22", "0.23"]
  expect total(tab) == "1.16" and not tab.is_visible("Add Place of work")
  expect tab.texts(css(".tally")) == ["69 questions to choose from, and 4 already in your tray"]
}

test "a result gets cheaper once its lead-ins are in the tray" {
  tab = open_tab("/")
  tab.type("Search the bank", "meal breaks")
  expect tab.texts(css(".added")) == ["+0.96"]
  tab.type("Search the bank", "")
  tab.click("Add Way of getting to work")
  tab.type("Search the bank", "meal breaks")
  expect tab.texts(css(".added")) == ["+0.26"] and tab.is_visible("down from 0.96")
  expect tab.texts(css(".way .paid")) == ["Age", "Main activity"]
  tab.click("Add Weekly hours")
  expect tab.is_visible("Every question that matches is already in your tray.")
}

test "a shared lead-in is counted once" {
  tab = open_with_two_picks()
  expect total(tab) == "1.42"
  expect tab.texts(css(".split-up span")) == ["Picks 0.49", "Lead-ins 0.93", "3.58 left"]
  expect tab.is_visible("Asking shared lead-ins only once saves 0.70 min.")
  expect tab.texts(css(".lines small")) == [
    "Asked of 240 · shared by 2 picks",
    "Asked of 181 · shared by 2 picks",
    "Asked of 111",
    "Asked of 111 · leads to Way of getting to work",
    "Asked of 93",
  ]
}

test "removing a pick takes out only the lead-ins that nothing else needs" {
  tab = open_with_two_picks()
  expect tab.attribute("Remove Way of getting to work", "data-tip")
    == "Remove it, and free 0.45 min"
  tab.click("Remove Way of getting to work")
  expect titles(tab) == ["Age", "Main activity", "Weekly hours"] and total(tab) == "0.96"
}

test "a lead-in that's kept outlasts what it led to" {
  tab = open_with_two_picks()
  tab.click("Keep Place of work")
  expect total(tab) == "1.42"
  tab.click("Remove Way of getting to work")
  expect picks(tab) == ["Weekly hours", "Place of work"]
}

test "a pick that's removed stays for as long as another needs it" {
  tab = open_with_two_picks()
  tab.click("Keep Main activity")
  tab.click("Remove Main activity")
  expect tab.is_visible(
    "Main activity stays as a lead-in to Weekly hours and Way of getting to work."
  )
  expect titles(tab).size == 5
}

test "the budget marks the results that wouldn't fit, and a tray that doesn't" {
  tab = open_with_two_picks()
  tab.type("Search the bank", "wellbeing")
  expect not tab.is_visible("over budget")
  tab.type("Budget", "3")
  expect tab.is_visible("over budget") and tab.is_visible("1.58 left")
  tab.click("Add Wellbeing scale")
  expect tab.is_visible("0.68 over")
}

test "starting over can be undone, and Undo leaves the budget alone" {
  tab = open_with_two_picks()
  tab.click("Start over")
  tab.type("Budget", "9")
  expect total(tab) == "0.00"
  tab.click("Undo")
  expect total(tab) == "1.42" and tab.value("Budget") == "9"
  tab.click("Undo")
  expect total(tab) == "1.16"
  tab.click("Redo")
  expect total(tab) == "1.42"
}

test "a double click adds one question" {
  set_time_limit(120s)
  tab = open_tab("/")
  tab.double_click("Add Age")
  expect titles(tab) == ["Age"]
}

test "the tray is still there after a reload" {
  tab = open_with_two_picks()
  tab.reload()
  expect total(tab) == "1.42"
}

test "two tabs share the tray, and neither can undo the other's work" {
  first = open_with_two_picks()
  second = open_tab("/")
  second.click("Add General health")
  expect total(first) == "1.74" and first.is_disabled("Undo")
  first.click("Remove Weekly hours")
  expect picks(second) == ["Way of getting to work", "General health"]
}

// A tab that's frozen, or is in the back/forward cache, doesn't hear what the others save.
test "a tab that has been asleep doesn't save over what was added meanwhile" {
  tab = open_tab("/")
  tab.click("Add Weekly hours")
  save_text(tab, `{"picks":["HOURS","RENT"],"budget_minutes":12}`, is_heard: false)
  tab.click("Add General health")
  tab.reload()
  expect picks(tab) == ["Weekly hours", "General health", "Rent"]
  expect tab.value("Budget") == "12"
}

test "starting over can still be undone after another tab has moved the budget" {
  first = open_with_two_picks()
  second = open_tab("/")
  first.click("Start over")
  second.type("Budget", "9")
  expect first.is_enabled("Undo")
  first.click("Undo")
  expect total(second) == "1.42" and second.value("Budget") == "9"
}

test "while the browser can't save, the tray and Undo go on working, and the designer is told" {
  tab = open_tab("/")
  tab.set_storage_full(true)
  tab.click("Add Way of getting to work")
  tab.click("Add Weekly hours")
  expect total(tab) == "1.42" and tab.screen().contains("Your changes aren’t saved.")
  tab.click("Undo")
  expect total(tab) == "1.16"
  tab.set_storage_full(false)
  tab.click("Redo")
  tab.reload()
  expect total(tab) == "1.42"
}

test "a saved tray that's damaged or out of date doesn't stop the page" {
  tab = open_tab("/")
  save_text(tab, `{"picks":["GONE","AGE","AGE"]}`)
  tab.reload()
  expect titles(tab) == ["Age"] and total(tab) == "0.16"
  save_text(tab, `{"budget_minutes":0`)
  tab.reload()
  expect total(tab) == "0.00"
}

test "the download has the time, the lead-ins and the designer's own conditions" {
  tab = open_tab("/")
  save_text(
    tab,
    `{"picks":["HOURS"],"filters":[{"question":"HOURS","lead_in":"ACTIVITY","answers":[1]}]}`,
  )
  tab.click("Download the questionnaire")
  [file] = tab.downloads() else panic("there's one download")
  text = file.text()
  expect text.contains("It takes 0.76 min") and text.contains("Q2. Main activity (lead-in)")
  expect text.contains(
    "Q3. Weekly hours\nASK IF Q2 is Employee or Self-employed\nAND IF Q2 is Self-employed\n"
  )
}

test "on a phone the page fits, and the tray opens from a bar" {
  set_time_limit(120s)
  tab = open_tab("/")
  tab.resize(390, 800)
  tab.click("Add Goes to school")
  expect not tab.overflows_horizontally(css("html"))
  expect tab.texts(css(".dock > span, .dock > b")) == ["Your tray: 2 questions", "0.21 of 5 min"]
  tab.click("Open the tray")
  expect tab.texts(css(".drawer .title")) == ["Age", "Goes to school"]
  tab.click("Remove Goes to school")
  tab.click("Back to the results")
  expect tab.texts(css(".dock > b")) == ["0.00 of 5 min"]
}

// The picks take 2,949 s and their lead-ins 5,550 s. A minute of budget is 6,000 s.
test "the meter is drawn against the budget, or against the total once that's more" {
  tab = open_with_two_picks()
  expect tab.attribute(css(".meter .own"), "style") == "width: 9.8%;"
  expect tab.attribute(css(".meter .lead-in"), "style") == "width: 18.5%;"
  tab.type("Budget", "1")
  expect tab.attribute(css(".meter .own"), "style") == "width: 34.6%;"
  expect tab.attribute(css(".overrun"), "style") == "width: 29.4%;"
}
