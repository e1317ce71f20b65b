import ./examples

fn bank() -> Bank {
  plain = examples.question("X", 5, :choices(["A"]), [])
  var bank = Bank()
  bank.add(Question { ..plain, code: "RENT", topic: "Housing", wording: "What’s your rent?" })
  bank.add(Question {
    ..plain,
    code: "X1",
    topic: "Family",
    wording: "Are you a parent?",
    keywords: "children",
  })

  bank.add(Question {
    ..plain,
    code: "X2",
    topic: "Commuting",
    wording: "Do you stop at a café (on the way)?",
  })

  bank.add(Question { ..plain, topic: "Housing", wording: "Do your children share a room?" })
  bank
}

expect find(bank(), "  ", none) == [0, 1, 2, 3]
expect find(bank(), "rent", none) == [0]
expect find(bank(), "COMMUT", none) == [2]
expect find(bank(), "way, cafe?", none) == [2]
expect find(bank(), "what's", none) == [0]
expect find(bank(), "your rent…", none) == [0]
expect find(bank(), "«rent» · housing", none) == [0]
expect find(bank(), "child", none) == [1, 3]
expect find(bank(), "child", "Housing") == [3]
expect find(bank(), "child rent", none).is_empty()
expect find(bank(), "通勤", none).is_empty()
expect topics(bank()) == ["Housing", "Family", "Commuting"]
