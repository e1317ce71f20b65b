// The designer's questions outlast Start over, and edits to the bank.
import test_tabs { css, open_tab }
import ./testing/designer {
  Typed, inspect, lit_by_house, only_if, open_bicycle_study, picks, press, titles, write,
}
import ./testing/saves { save_text, saved_text }

with test_tabs

test "starting over keeps my questions and the conditions on them, and clears the rest" {
  set_time_limit(120s)
  tab = open_bicycle_study()
  owners = lit_by_house(tab, "Where it is kept")
  press(tab, "Start over")
  tab.reload()
  expect titles(tab).is_empty() and tab.is_disabled("Start over")
  expect tab.is_visible("75 questions to choose from")
  tab.type("Search the bank", "general health")
  expect tab.texts(css(".added, .reach")) == ["+0.32", "240"]
  tab.type("Search the bank", "where kept")
  expect tab.texts(css(".added, .reach")) == ["+0.60", "72"]
  press(tab, "Add Where it is kept")
  expect lit_by_house(tab, "Where it is kept") == owners
}

test "a question that came after one that the bank has lost goes last, and the notice names it" {
  set_time_limit(120s)
  tab = open_tab("/")
  write(tab, Typed { title: "Anything else" })
  write(tab, Typed { title: "Handrail", place: "After Falls", choices: [("Yes", 50), ("No", 50)] })
  only_if(tab, "Anything else", "Handrail", ["Yes"])

  // To the page, that's the same as a bank without Falls.
  save_text(tab, saved_text(tab)?.replace("FALLS", "GONE"))
  tab.reload()
  expect picks(tab) == ["Anything else", "Handrail"]
  expect tab.texts(css(".left-out :is(p, li)"))[1..] == [
    "The condition “Handrail: Yes” (on Anything else)",
    "These questions of yours came after one that the bank no longer has, and were put last:",
    "Handrail",
  ]

  inspect(tab, "Handrail")
  press(tab, "Delete")
  tab.reload()
  expect tab.texts(css(".left-out li"))[1] == "a deleted question of yours"
  press(tab, "Dismiss")
  expect tab.count(css(".left-out")) == 0
}

const saved = `{"picks":["own 1"],"questions":[{"id":1,"title":"Pet","topic":"Basics","wording":"Which?","seconds":5,"choices":[{"id":2,"label":"Cat","percent":60},{"id":3,"label":"Dog","percent":40}]},{"id":4,"title":"Why","topic":"Basics","wording":"Why?","seconds":5,"choices":[]}]}`

test "saved questions that have been damaged don't stop the page" {
  set_time_limit(120s)
  tab = open_tab("/")
  for (good, bad) in [("60", "61"), ("Dog", "Cat"), (`"id":3`, `"id":2`), (`"id":4`, `"id":1`)] {
    save_text(tab, saved)
    expect titles(tab) == ["Pet"]
    save_text(tab, saved.replace(good, bad))
    expect tab.is_visible("Your saved tray couldn’t be read.")
  }
}

test "a question stays if the bank takes its title or drops its topic, until it's next edited" {
  set_time_limit(120s)
  tab = open_tab("/")
  save_text(tab, saved.replace("Pet", "Falls").replace("Basics", "Animals"))
  inspect(tab, "Falls")
  press(tab, "Edit")
  press(tab, "Save")
  expect tab.count(css(".field-error")) == 2 and tab.value("Topic") != "Basics"
  tab.type("Title", "Pet")
  tab.type("Topic", "Basics")
  press(tab, "Save")
  expect titles(tab) == ["Pet"]
}
