// Edits and deletions that would break a condition, and how the refusal names those in its way.
import test_tabs { BrowserTab, css, open_tab }
import ../testing/designer {
  Typed, inspect, only_if, open_bicycle_study, press, start_editing, write,
}
import ../testing/saves { saved_text }

with test_tabs

// The conditions that a refusal names.
fn in_the_way(tab: BrowserTab) -> List<Text> { tab.texts(css(".refusal li")) }

const on_kept: Text = "“Has a bicycle: Yes” (on Where it is kept)"
const on_health: Text = "“Has a bicycle: No” (on General health)"

test "deleting a lead-in is refused, naming each condition about it, picked or not" {
  set_time_limit(120s)
  tab = open_bicycle_study()
  press(tab, "Remove General health")
  saved = saved_text(tab)
  inspect(tab, "Has a bicycle")
  press(tab, "Delete")
  expect in_the_way(tab) == [on_kept, on_health] and saved_text(tab) == saved
}

type Harm = written | after_follow_up | before_lead_in | choice_removed

test "an edit is refused, naming just the conditions that it would break" {
  set_time_limit(120s)
  (tab, harm) = (open_bicycle_study(), each(Harm.all))
  saved = saved_text(tab)
  start_editing(tab, if harm == :before_lead_in { "Where it is kept" } else { "Has a bicycle" })
  tab.type("Title", "Renamed")
  match harm {
    :written => press(tab, "A written answer")
    :after_follow_up => tab.type("Place", "After Saw a doctor")
    :before_lead_in => tab.type("Place", "After Age")
    :choice_removed => {
      press(tab, "Remove choice 1")
      press(tab, "Add a choice")
      tab.type("Choice 2", "Several")
      tab.type("Expected % for choice 2", "30")
    }
  }

  press(tab, "Save")
  expected: List<Text> = match harm {
    :written => [on_kept, on_health]
    :after_follow_up => [on_health]
    :before_lead_in | :choice_removed => [on_kept]
  }

  expect in_the_way(tab) == expected
  expect tab.value("Title") == "Renamed" and saved_text(tab) == saved
}

test "a refusal tells Tea or Coffee from the one choice that's called that" {
  set_time_limit(120s)
  tab = open_tab("/")
  write(tab, Typed {
    title: "Drink",
    seconds: 5,
    place: "After Age",
    choices: [("Tea", 40), ("Coffee", 40), ("Tea or Coffee", 20)],
  })

  for title in ["General health", "Born abroad"] { press(tab, "Add {title}") }
  only_if(tab, "General health", "Drink", ["Tea", "Coffee"])
  only_if(tab, "Born abroad", "Drink", ["Tea or Coffee"])
  expected: List<Text> = [
    "“Drink: ‘Tea’ or ‘Coffee’” (on General health)",
    "“Drink: ‘Tea or Coffee’” (on Born abroad)",
  ]

  inspect(tab, "Drink")
  press(tab, "Delete")
  expect in_the_way(tab) == expected
  press(tab, "Edit")
  tab.type("Place", "Last")
  press(tab, "Save")
  expect tab.texts(css(".writing .refusal li")) == expected
}

test "a refusal of an edit words a range as the tray does" {
  set_time_limit(120s)
  tab = open_tab("/")
  write(tab, Typed { title: "Overtime" })
  inspect(tab, "Overtime")
  tab.type("Add a condition on", "Weekly hours")
  tab.type("Minimum", "30")
  for label in ["Ask only these people", "Edit"] { press(tab, label) }
  tab.type("Place", "After Age")
  press(tab, "Save")
  expect tab.texts(css(".lines .only-if")) == ["Only if Weekly hours: 30 hours or more"]
  expect in_the_way(tab) == ["“Weekly hours: 30 hours or more” (on Overtime)"]
}
