import test_tabs { css, open_tab }
import ../rules/draft { Draft }
import ../rules/examples
import ../testing/designer { Typed, download, fill, only_if, press, reaches, titles, total, write }
import ../testing/saves { save_draft, saved_text }

with test_tabs

test "a question of mine is picked, priced, narrowed, scripted and found like any other" {
  set_time_limit(120s)
  tab = open_tab("/")
  choices: List<(Text, Int)> = [("Good", 50), ("Fair", 30), ("Poor", 20)]
  fill(tab, Typed { title: "Commute comfort", seconds: 20, place: "After Journey time", choices })
  tab.type("Wording", "How comfortable is your journey to work?")
  tab.type("Topic", "Commuting")
  press(tab, "Save")
  expect reaches(tab) == [240] and total(tab) == "0.80"

  only_if(tab, "Commute comfort", "Way of getting to work", ["Bus", "Train"])
  expect titles(tab)[3..] == ["Way of getting to work", "Commute comfort"]
  expect reaches(tab).last() == 31 and total(tab) == "1.26"
  expect tab.texts(css(".on-untested")) == ["Your untested questions take 0.10 min of that."]
  expect tab.texts(css(".lines li:has(.untested) .title")) == ["Commute comfort"]
  expect download(tab).contains("Q5. Commute comfort [Untested]\nASK IF Q4 is Bus or Train\n")

  press(tab, "Remove Commute comfort")
  press(tab, "Add Way of getting to work")
  expect tab.count(css(".on-untested")) == 0 and tab.texts(css(".untested")) == ["Untested"]
  press(tab, "Commuting")
  tab.type("Search the bank", "comfortable")
  expect tab.texts(css(".results .way .wanted, .added")) == ["Commute comfort", "+0.10"]
  press(tab, "How comfortable is your journey to work?")
  expect tab.texts(css(".details .badge")) == ["Untested", "Good 50%", "Fair 30%", "Poor 20%"]
}

test "writing is one step for Undo, and outlasts a reload" {
  tab = open_tab("/")
  write(tab, Typed { title: "Anything else" })
  press(tab, "Undo")
  expect tab.is_visible("73 questions to choose from") and tab.is_disabled("Undo")
  press(tab, "Redo")
  tab.reload()
  expect titles(tab) == ["Anything else"] and titles(open_tab("/")) == ["Anything else"]
}

test "the topics keep their order, wherever a question of mine is put" {
  tab = open_tab("/")
  topics = tab.texts(css(".topics button"))
  fill(tab, Typed { title: "Sleep", place: "After Age" })
  tab.type("Topic", "Health")
  press(tab, "Save")
  expect titles(tab) == ["Sleep"] and tab.texts(css(".topics button")) == topics
}

// Each mistake is made in a form that's otherwise good, and `at` is what has its message.
table Mistake | field: Str                | text: Str | at: Str {
  title       | "Title"                   | " age "   | "Title"
  wording     | "Wording"                 | "   "     | "Wording"
  no_time     | "Seconds to ask"          | "0"       | "Seconds to ask"
  too_long    | "Seconds to ask"          | "601"     | "Seconds to ask"
  same_label  | "Choice 2"                | "Yes "    | "Choice 2"
  short_sum   | "Expected % for choice 2" | "30"      | "Its choices"
  one_choice  | "Expected % for choice 1" | "100"     | "Its choices"
}

test "a bad form says what's wrong at its field, keeps what was typed, and saves nothing" {
  set_time_limit(120s)
  (tab, mistake) = (open_tab("/"), each(Mistake.all))
  fill(tab, Typed { title: "Pet", choices: [("Yes", 60), ("No", 40)] })
  tab.type(mistake.field, mistake.text)
  if mistake == :one_choice { press(tab, "Remove choice 2") }
  press(tab, "Save")
  message = tab.attribute(mistake.at, "aria-describedby") else panic("it has one")
  expect tab.count(css(".field-error")) == 1 and tab.is_visible(css("#{message}"))
  expect tab.is_focused(mistake.at) and tab.value(mistake.field) == mistake.text
  press(tab, "Cancel")
  expect tab.is_disabled("Undo") and saved_text(tab) is none
}

test "a message goes once its field is mended, and the form can then be saved" {
  tab = open_tab("/")
  write(tab, Typed { title: "AGE", seconds: 0 })
  on_seconds = "Enter whole seconds from 1 to 600."
  expect tab.texts(css(".field-error"))
    == ["Another question already has the title “Age”.", on_seconds]
  tab.type("Title", "Age at first job")
  expect tab.texts(css(".field-error")) == [on_seconds]
  tab.type("Seconds to ask", "1")
  tab.press("enter")
  expect titles(tab) == ["Age at first job"] and tab.count(css("dialog")) == 0
}

test "the largest question is accepted as the 50th, but there's no 51st" {
  set_time_limit(120s)
  tab = open_tab("/")
  questions = List.filled_by(49, id => examples.own_question(id, []))
  save_draft(tab, Draft { questions })
  choices: List<(Text, Int)> = List.filled_by(12, i => ("C{i}", if i == 0 { 12 } else { 8 }))
  write(tab, Typed { title: "x".repeat(40), seconds: 600, choices })
  expect titles(tab) == ["x".repeat(40)] and total(tab) == "24.00"

  saved = saved_text(tab)
  write(tab, Typed { title: "One more" })
  expect tab.is_visible("You can have 50 questions of your own. Delete one to write another.")
  expect saved_text(tab) == saved and tab.count(css(".results .wording")) == 122
}

test "the longest texts fit the page, even with no spaces in them" {
  set_time_limit(120s)
  (tab, long) = (open_tab("/"), "w".repeat(39))
  fill(tab, Typed { title: "T{long}", choices: [("A{long}", 50), ("B{long}", 50)] })
  tab.type("Wording", "m".repeat(300))
  press(tab, "Save")
  expect not tab.overflows_horizontally(css(".lines"))
  press(tab, "Remove T{long}")
  tab.resize(390, 800)
  expect tab.bounding_box("m".repeat(300)).width < 390.0
  press(tab, "m".repeat(300))
  expect not tab.overflows_horizontally(css(".details"))
  press(tab, "Edit")
  expect not tab.overflows_horizontally(css(".writing"))
}

test "the choices outlast a look at a written answer, and may differ only in case" {
  set_time_limit(120s)
  tab = open_tab("/")
  fill(tab, Typed { title: "Pets", seconds: 5, choices: [("Cat", 60), ("cat", 40)] })
  for label in ["A written answer", "Choices"] { press(tab, label) }
  rows = [1, 2].map(it => (tab.value("Choice {it}"), tab.value("Expected % for choice {it}")))
  expect rows == [("Cat", "60"), ("cat", "40")]
  press(tab, "Save")
  write(tab, Typed { title: "Why", seconds: 10 })
  only_if(tab, "Why", "Pets", ["cat"])
  expect titles(tab) == ["Pets", "Why"] and reaches(tab) == [240, 96] and total(tab) == "0.36"
}

test "Escape closes the form, and keeps nothing of what was typed" {
  tab = open_tab("/")
  fill(tab, Typed { title: "Pets", choices: [("Cat", 60), ("Dog", 40)] })
  tab.press("escape")
  expect tab.count(css("dialog")) == 0 and titles(tab).is_empty() and saved_text(tab) is none
  press(tab, "Write a question")
  expect tab.value("Title") == ""
}
