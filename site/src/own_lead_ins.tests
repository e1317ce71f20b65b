// The designer's questions as lead-ins, in the sample and in clashes.
import test_tabs { css, open_tab }
import ./testing/designer {
  Typed, inspect, only_if, open_bicycle_study, press, reaches, titles, total, write,
}

with test_tabs

test "one with choices can lead to any later question, and one with a written answer can't" {
  set_time_limit(120s)
  tab = open_bicycle_study()
  expect titles(tab) == ["Has a bicycle", "General health", "Where it is kept"]
  expect reaches(tab) == [240, 168, 72] and total(tab) == "0.82"
  expect tab.texts(css(".on-untested")) == ["Your untested questions take 0.60 min of that."]
  press(tab, "Remove General health")
  expect total(tab) == "0.60"

  // It's still untested time when it's only a lead-in.
  press(tab, "Remove Has a bicycle")
  expect tab.texts(css(".on-untested")) == ["Your untested questions take 0.60 min of that."]

  write(tab, Typed { title: "A third" })
  inspect(tab, "A third")
  offered = tab.texts(css(".narrowing option"))
  expect offered.has("Has a bicycle") and not offered.has("Where it is kept")
}

test "the follow-ups to each choice reach its share of the sample" {
  set_time_limit(120s)
  (percents, expected) =
    each(([33, 33, 34], [79, 79, 82]), ([1, 1, 98], [3, 2, 235]), ([100, 0, 0], [240, 0, 0]))
  (tab, labels) = (open_tab("/"), ["Red", "Green", "Blue"])
  write(tab, Typed {
    title: "Color",
    choices: List.filled_by(3, i => (Text(labels[i]), percents[i])),
  })

  for label in labels {
    write(tab, Typed { title: "Why {label}" })
    only_if(tab, "Why {label}", "Color", [label])
  }

  expect reaches(tab)[1..] == expected and tab.count(css(".lines .clash")) == 0
}

test "two questions with the same percentages get their answers from different people" {
  set_time_limit(120s)
  tab = open_tab("/")
  for title in ["Cat", "Dog"] {
    write(tab, Typed { title, choices: [("Yes", 50), ("No", 50)] })
  }

  write(tab, Typed { title: "Both" })
  for title in ["Cat", "Dog"] { only_if(tab, "Both", title, ["Yes"]) }
  expect 40 <= reaches(tab)[2] <= 80
}

test "a visit has each person's choice, and makes up no written answer" {
  set_time_limit(120s)
  tab = open_bicycle_study()
  press(tab, "Remove General health")
  press(tab, "Visit number 67")
  said = tab.texts(css(".members .said"))
  owners = said.count(it => it == "Yes")
  expect 0 < owners < 5 and said.size == 5 + owners
  expect said.count(it => it == "(written answer)") == owners
  expect tab.texts(css(".skipped small"))
    == List.filled(5 - owners, Text("Skipped · Has a bicycle: No"))
}
