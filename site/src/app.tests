import test_tabs { BrowserTab, css, open_tab }
import ./data/library
import ./testing/designer { picks, results }
import ./testing/plain

with test_tabs

// Of 240 people, 181 are 16 or over, 111 of those work, and 93 of those go in to work. So the way
// of getting there takes 240 × 4 + 181 × 18 + 111 × 12 + 93 × 15 = 6,945 s in 100 households.
test "a result's time includes its lead-ins" {
  tab = open_tab("/")
  tab.type("Search the bank", "longest part")
  expect tab.texts(css(".results .way li"))
    == ["Age", "Main activity", "Place of work", "Way of getting to work"]
  expect tab.texts(css(".results .figure > span")) == ["+1.16 min", "93 of 240"]
  expect tab.texts(css(".results .figure small")) == ["0.93 is lead-ins", "75 s per answer"]
}

test "every result's figures agree with interviewing each person in turn" {
  tab = open_tab("/")
  (bank, people) = (library.file.bank, library.people())
  (added, reach) = (tab.texts(css(".added")), tab.texts(css(".reach")))
  expect added.size == bank.size()
  for row, title in results(tab) {
    at = bank.questions.find_where(it => it.title == title) else panic("it's in the bank")
    shown = added[row].to_float() else panic("it's a number")
    expect (shown - F64(plain.Tray { picks: [at] }.seconds(people).sum()) / 6000.0).abs() < 0.00501
    expect reach[row].to_int() == plain.Tray {}.reach(people, at)
  }
}

test "each order ranks a topic differently" {
  tab = open_tab("/")
  tab.click("Internet")
  expect tab.texts(css(".added")) == ["+0.41", "+0.46", "+0.53", "+0.66", "+1.27"]
  tab.click("Most people")
  expect tab.texts(css(".reach")) == ["211", "170", "48", "27", "13"]
  tab.click("Time per answer")
  expect tab.texts(css(".reach")) == ["211", "170", "27", "48", "13"]
}

test "a question that nobody could reach comes last, marked with the conditions that clash" {
  tab = open_tab("/")
  tab.click("Education")
  expect results(tab).last() == "Job in term time"
  expect tab.texts(css(".clash")) == [
    "Nobody could reach this. Age would have to be “16 years or more” (for Main activity) and “5 to 15 years” (for Goes to school).",
  ]
}

test "a question that's only too rare for the sample isn't marked as a clash" {
  tab = open_tab("/")
  tab.type("Search the bank", "electric")
  expect tab.is_visible("none in this sample") and tab.count(css(".clash")) == 0
}

fn search(tab: BrowserTab, typed: Str) -> List<Text> {
  tab.type("Search the bank", typed)
  results(tab).sorted()
}

test "a search looks at the choices, and shows those that a result is found by" {
  tab = open_tab("/")
  expect search(tab, "train") == ["Way of getting to work"]
  expect tab.texts(css(".matched .badge")) == ["Train"]
  expect search(tab, "retired") == ["Main activity"]
  expect tab.texts(css(".matched .badge")) == ["Retired"]
  expect search(tab, "nurseries") == ["Childcare"]
  expect tab.texts(css(".matched .badge")) == ["A nursery or club"]

  // Two of these have "rent" among their choices, but they'd be found without that.
  expect search(tab, "rent") == ["Owns or rents", "Rent", "Shared ownership"]
  expect tab.count(css(".matched")) == 0
}

test "a plural finds its singular, but not the words that only begin with that" {
  tab = open_tab("/")
  jobs = search(tab, "jobs")
  expect jobs.size == 12 and jobs == search(tab, "job")
  expect search(tab, "buses") == [
    "Bus lanes",
    "Getting to school",
    "Giving up the car",
    "Mixing bicycle and bus",
    "Way of getting to work",
  ]
  cars = search(tab, "cars")
  expect cars.size == 6 and not cars.has("Unpaid care")
}

test "a search that finds nothing offers a way back" {
  tab = open_tab("/")
  tab.click("Health")
  tab.type("Search the bank", "mortgage")
  expect results(tab).is_empty()
  tab.click("Show the whole bank")
  expect results(tab).size == library.file.bank.size() and tab.value("Search the bank") == ""
}

test "the questions that nobody could reach can be listed by themselves" {
  tab = open_tab("/")
  tab.click("Only those that nobody could reach")
  expect results(tab)
    == ["Job in term time", "Shared ownership", "Mixing bicycle and bus", "Parking saved at home"]
  tab.click("Health")
  expect results(tab).is_empty()
  tab.click("Only those that nobody could reach")
  expect results(tab).size == 10
}

test "the example is one step, which the keys undo and redo" {
  tab = open_tab("/")
  tab.click("Try a commuting study")
  expect picks(tab) == ["Way of getting to work", "Journey time", "Drop-off on the way to work"]
  tab.press("ctrl+z")
  expect tab.count(css(".picked")) == 0
  tab.press("ctrl+shift+z")
  expect tab.count(css(".picked")) == 3
  tab.press("/")
  expect tab.is_focused("Search the bank") and tab.value("Search the bank") == ""
}

test "in a narrow window, the keys undo starting over" {
  tab = open_tab("/")
  tab.click("Try a commuting study")
  tab.resize(900, 800)
  tab.click("Open the tray")
  tab.click("Start over")
  tab.press("ctrl+z")
  expect tab.count(css(".drawer .picked")) == 3
}

test "no run of random steps makes the page panic" {
  set_time_limit(240s)
  tab = open_tab("/")
  tab.click("Try a commuting study")
  tab.run_random_steps(60)
}

// Of the 14,535 s that the costliest question takes, the drop-off's own time is 36 × 14 s, its
// three new lead-ins take 3,140 s, and the two that are in the tray 4,218 s.
test "a result's bars are drawn from its own time, its new lead-ins, those in the tray and its reach" {
  tab = open_tab("/")
  tab.click("Add Weekly hours")
  tab.type("Search the bank", "drop-off")
  widths = ["own", "lead-in", "paid"].map(
    part => tab.attribute(css(".results td:nth-child(2) .bar .{part}"), "style")
  )
  expect widths == ["width: 3.4%;", "width: 21.6%;", "width: 29%;"]
  expect tab.attribute(css(".results td:nth-child(3) .bar .own"), "style") == "width: 15%;"
}
