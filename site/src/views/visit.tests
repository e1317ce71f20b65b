import test_tabs { css, open_tab }
import ../data/library
import ../testing/plain

with test_tabs

// Lars and Priya each hear 4 + 18 + 12 + 15 s. Their three children hear only Age.
test "a visit shows what each person hears, and why they skip the rest" {
  tab = open_tab("/")
  tab.click("Add Way of getting to work")
  expect tab.attribute("Visit number 67", "data-tip") == "No. 67 takes 1 min 50 s"
  tab.click("Visit number 67")
  expect tab.is_visible("Your tray takes 1 min 50 s here.")
  expect tab.texts(css(".members .name"))
    == ["Lars, 45", "Priya, 49", "Asha, 14", "Jonas, 13", "Jade, 10"]
  expect tab.texts(css(".members .length")) == ["49 s", "49 s", "4 s", "4 s", "4 s"]
  expect tab.texts(css(".members .said"))[..4]
    == ["45 years", "Self-employed", "Partly at home", "On foot"]
  expect tab.count(css(".skipped")) == 9
  expect tab.texts(css(".skipped small"))[2] == "Skipped · Age: 14 years"
}

test "the tray names the longest interview, and counts those over budget" {
  tab = open_tab("/")
  tab.click("Add Wellbeing scale")
  tab.click("Add Occupation")
  tray = plain.Tray { picks: ["WELLBEING", "OCCUPATION"].map(code => plain.place_of(code)) }
  people = library.people()
  lengths = List.filled_by(100, home => tray.seconds(people.filter(it => it.home == home)).sum())

  // At most, three working adults each hear 4 + 18 + 48 + 75 s.
  number = (lengths.find(435) else panic("some household has three workers")) + 1
  over = lengths.count(seconds => seconds > 300)
  expect tab.texts(css(".longest"))
    == ["{over} households go over budget. The longest takes 7 min 15 s, at No. {number}."]
  tab.click("No. {number}")
  expect tab.is_visible("{number} Sample Street")
}

test "walking off one end of the street comes back at the other" {
  tab = open_tab("/")
  tab.click("Visit number 1")
  expect tab.is_visible("Add a question to your tray, and you can sit in on their interview.")
  tab.click("Previous house")
  expect tab.is_visible("100 Sample Street")
  tab.press("right")
  expect tab.is_visible("1 Sample Street")
  tab.press("escape")
  expect tab.count(css("dialog")) == 0
}
