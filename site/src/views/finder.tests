// Searching the bank, and ordering what's found.
import test_tabs { BrowserTab, css, open_tab }
import ../data/library
import ../testing/designer { results }

with test_tabs

test "each order ranks a topic differently" {
  tab = open_tab("/")
  tab.click("Internet")
  expect tab.texts(css(".added")) == ["+0.41", "+0.46", "+0.53", "+0.66", "+1.27"]
  tab.click("Most people")
  expect tab.texts(css(".reach")) == ["211", "170", "48", "27", "13"]
  tab.click("Time per answer")
  expect tab.texts(css(".reach")) == ["211", "170", "27", "48", "13"]
}

fn search(tab: BrowserTab, typed: Str) -> List<Text> {
  tab.type("Search the bank", typed)
  results(tab).sorted()
}

test "a search looks at the choices, and shows those that a result is found by" {
  tab = open_tab("/")
  expect search(tab, "train") == ["Way of getting to work"]
  expect tab.texts(css(".matched .badge")) == ["Train"]
  expect search(tab, "retired") == ["Main activity"]
  expect tab.texts(css(".matched .badge")) == ["Retired"]
  expect search(tab, "nurseries") == ["Childcare"]
  expect tab.texts(css(".matched .badge")) == ["A nursery or club"]

  // Two of these have "rent" among their choices, but they'd be found without that.
  expect search(tab, "rent") == ["Owns or rents", "Rent", "Shared ownership"]
  expect tab.count(css(".matched")) == 0
}

test "a plural finds its singular, but not the words that only begin with that" {
  tab = open_tab("/")
  jobs = search(tab, "jobs")
  expect jobs.size == 12 and jobs == search(tab, "job")
  expect search(tab, "buses") == [
    "Bus lanes",
    "Getting to school",
    "Giving up the car",
    "Mixing bicycle and bus",
    "Way of getting to work",
  ]
  cars = search(tab, "cars")
  expect cars.size == 6 and not cars.has("Unpaid care")
}

test "a search that finds nothing offers a way back" {
  tab = open_tab("/")
  tab.click("Health")
  tab.type("Search the bank", "mortgage")
  expect results(tab).is_empty()
  tab.click("Show the whole bank")
  expect results(tab).size == library.file.bank.size() and tab.value("Search the bank") == ""
}

test "the questions that nobody could reach can be listed by themselves" {
  tab = open_tab("/")
  tab.click("Only those that nobody could reach")
  expect results(tab)
    == ["Job in term time", "Shared ownership", "Mixing bicycle and bus", "Parking saved at home"]
  tab.click("Health")
  expect results(tab).is_empty()
  tab.click("Only those that nobody could reach")
  expect results(tab).size == 10
}
