import test_tabs { css, open_tab }
import ../testing/designer { Typed, inspect, inspect_result, press, total, write }

with test_tabs

test "the details show who drops out at each condition, and where the time goes" {
  tab = open_tab("/")
  tab.click("Add Weekly hours")
  inspect_result(tab, "longest part")
  expect tab.texts(css(".funnel b")) == ["240", "181", "111", "93"]
  expect tab.attribute(css(".funnel li:nth-child(3) .wanted"), "style") == "width: 46.2%;"
  expect tab.attribute(css(".costs li:nth-child(3) .lead-in"), "style") == "width: 19.1%;"
  expect tab.has_text(css(".funnel"), "Main activity: Employee or Self-employed")
  expect tab.texts(css(".costs small"))
    == ["240 people × 4 s", "181 people × 18 s", "111 people × 12 s", "93 people × 15 s"]
  expect tab.texts(css(".costs em")) == ["in tray", "in tray"]
  expect tab.texts(css(".costs b")) == ["0.22", "0.23"]
  expect tab.texts(css(".sum")) == ["2,727 s over 100 households is 0.45 min each."]
  tab.click("Add to tray")
  expect tab.count(css("dialog")) == 0 and total(tab) == "1.42"
}

test "a question in the tray shows all that it takes, and can be removed" {
  tab = open_tab("/")
  tab.click("Add Weekly hours")
  tab.click("Weekly hours")
  expect tab.texts(css(".costs b")) == ["0.16", "0.54", "0.26"]
  expect tab.texts(css(".sum b")) == ["0.96 min"]
  tab.click("Remove from my picks")
  expect total(tab) == "0.00"
}

test "a question that's too rare for the sample says who could reach it" {
  tab = open_tab("/")
  inspect_result(tab, "electric")
  expect tab.texts(css(".rare")) == [
    "Nobody in this sample gets here, but someone could, by answering Age “70 years”, Main activity “Employee”, Place of work “Always away” and Way of getting to work “Bicycle”.",
  ]
}

test "my own question's choices show their percentages as I edit them, and the bank's show none" {
  set_time_limit(120s)
  tab = open_tab("/")
  write(tab, Typed { title: "Pet", choices: [("Cat", 30), ("Fish", 0), ("Dog", 70)] })
  inspect(tab, "Pet")
  expect tab.texts(css(".answers li")) == ["Cat 30%", "Fish 0%", "Dog 70%"]
  press(tab, "Edit")
  press(tab, "Remove choice 1")
  tab.type("Expected % for choice 1", "30")
  press(tab, "Save")
  expect tab.texts(css(".answers li")) == ["Fish 30%", "Dog 70%"]
  press(tab, "Close")
  inspect_result(tab, "born another country")
  expect tab.texts(css(".answers li")) == ["Yes", "No"]
}
