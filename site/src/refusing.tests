// The words in which a refusal names the conditions that are in its way.
import test_tabs { css, open_tab }
import ./testing/designer { Typed, in_the_way, inspect, only_if, press, write }

with test_tabs

test "a refusal tells Tea or Coffee from the one choice that's called that" {
  set_time_limit(120s)
  tab = open_tab("/")
  write(tab, Typed {
    title: "Drink",
    seconds: 5,
    place: "After Age",
    choices: [("Tea", 40), ("Coffee", 40), ("Tea or Coffee", 20)],
  })

  for title in ["General health", "Born abroad"] { press(tab, "Add {title}") }
  only_if(tab, "General health", "Drink", ["Tea", "Coffee"])
  only_if(tab, "Born abroad", "Drink", ["Tea or Coffee"])
  expected: List<Text> = [
    "“Drink: ‘Tea’ or ‘Coffee’” (on General health)",
    "“Drink: ‘Tea or Coffee’” (on Born abroad)",
  ]

  inspect(tab, "Drink")
  press(tab, "Delete")
  expect in_the_way(tab) == expected
  press(tab, "Edit")
  tab.type("Place", "Last")
  press(tab, "Save")
  expect tab.texts(css(".writing .refusal li")) == expected
}

test "a refusal of an edit words a range as the tray does" {
  set_time_limit(120s)
  tab = open_tab("/")
  write(tab, Typed { title: "Overtime" })
  inspect(tab, "Overtime")
  tab.type("Add a condition on", "Weekly hours")
  tab.type("Minimum", "30")
  for label in ["Ask only these people", "Edit"] { press(tab, label) }
  tab.type("Place", "After Age")
  press(tab, "Save")
  expect tab.texts(css(".lines .only-if")) == ["Only if Weekly hours: 30 hours or more"]
  expect in_the_way(tab) == ["“Weekly hours: 30 hours or more” (on Overtime)"]
}
