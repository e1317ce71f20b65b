// The figures, marks and bars of each result.
import test_tabs { css, open_tab }
import ../data/library
import ../testing/designer { results }
import ../testing/plain

with test_tabs

// Of 240 people, 181 are 16 or over, 111 of those work, and 93 of those go in to work. So the way
// of getting there takes 240 × 4 + 181 × 18 + 111 × 12 + 93 × 15 = 6,945 s in 100 households.
test "a result's time includes its lead-ins" {
  tab = open_tab("/")
  tab.type("Search the bank", "longest part")
  expect tab.texts(css(".results .way li"))
    == ["Age", "Main activity", "Place of work", "Way of getting to work"]
  expect tab.texts(css(".results .figure > span")) == ["+1.16 min", "93 of 240"]
  expect tab.texts(css(".results .figure small")) == ["0.93 is lead-ins", "75 s per answer"]
}

test "every result's figures agree with interviewing each person in turn" {
  tab = open_tab("/")
  (bank, people) = (library.file.bank, library.people())
  (added, reach) = (tab.texts(css(".added")), tab.texts(css(".reach")))
  expect added.size == bank.size()
  for row, title in results(tab) {
    at = bank.questions.find_where(it => it.title == title) else panic("it's in the bank")
    shown = added[row].to_float() else panic("it's a number")
    expect (shown - F64(plain.Tray { picks: [at] }.seconds(people).sum()) / 6000.0).abs() < 0.00501
    expect reach[row].to_int() == plain.Tray {}.reach(people, at)
  }
}

test "a question that nobody could reach comes last, marked with the conditions that clash" {
  tab = open_tab("/")
  tab.click("Education")
  expect results(tab).last() == "Job in term time"
  expect tab.texts(css(".clash")) == [
    "Nobody could reach this. Age would have to be “16 years or more” (for Main activity) and “5 to 15 years” (for Goes to school).",
  ]
}

test "a question that's only too rare for the sample isn't marked as a clash" {
  tab = open_tab("/")
  tab.type("Search the bank", "electric")
  expect tab.is_visible("none in this sample") and tab.count(css(".clash")) == 0
}

// Of the 14,535 s that the costliest question takes, the drop-off itself takes 36 × 14 s, its
// three new lead-ins take 3,140 s, and the two that are in the tray 4,218 s.
test "a result's bars are drawn from its own time, its new lead-ins, those in the tray and its reach" {
  tab = open_tab("/")
  tab.click("Add Weekly hours")
  tab.type("Search the bank", "drop-off")
  widths = ["wanted", "lead-in", "paid"].map(
    part => tab.attribute(css(".results td:nth-child(2) .bar .{part}"), "style")
  )
  expect widths == ["width: 3.4%;", "width: 21.6%;", "width: 29%;"]
  expect tab.attribute(css(".results td:nth-child(3) .bar .wanted"), "style") == "width: 15%;"
}
