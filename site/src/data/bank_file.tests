const start = """
  # A comment.

  == Basics

  AGE 4s Your age
    ask: How old?
    number: 9 years, usually 4

  PET 12s Pet
    ask: Which pet?
    choose: Cat (3) | Dog (1) | Fish
    if: AGE 2..4
    also: animal
  """

fn with_lines(lines: Str) -> Text { "{start}\n\nNEW 5s New\n  ask: Why?\n{lines}" }

test "each part of a question is read" {
  file = read(start)
  expect file.bank.questions[0].scale == :number(9, "years")
  expect file.bank.questions[1] == Question {
    code: "PET",
    title: "Pet",
    topic: "Basics",
    wording: "Which pet?",
    keywords: "animal",
    seconds: 12,
    scale: :choices(["Cat", "Dog", "Fish"]),
    conditions: [Condition { lead_in: 0, answers: [2, 3, 4] }],
  }

  expect file.odds[1] == [3.0, 1.0, 1.0]
}

test "a condition names choices by their labels" {
  file = read(with_lines("  choose: A\n  if: PET Cat | Fish"))
  expect file.bank.questions[2].conditions == [Condition { lead_in: 1, answers: [0, 2] }]
}

test "a mistake is refused, with the question that it's in" {
  for mistake in [
    "  if: PET Horse", "  if: AGE 2..10", "  if: NEW A", "  iff: PET Cat", "  if PET",
  ] {
    expect read(with_lines("  choose: A\n{mistake}")) fails BadEntry { first_line: "NEW 5s New" }
  }

  expect read(with_lines("")) fails BadEntry { .. }
  expect read("{start}\n\nAGE 5s Again\n  ask: Why?\n  choose: A") fails BadEntry { .. }
}

test "a question that can't be read is refused, and not left out" {
  for entry in [
    "NEW\n  ask: Why?\n  choose: A",
    "NEW 5 New\n  ask: Why?\n  choose: A",
    "NEW 0s New\n  ask: Why?\n  choose: A",
    "NEW 5s New\n  choose: A",
    "NEW 5s New\n  ask: Why?\n  number: 9 years",
    "NEW 5s New\n  ask: Why?\n  choose: A\n  if: AGE",
    "NEW 5s New\n  ask: Why?\n  choose: A\n  if: AGE 4",
    "== More\nNEW 5s New\n  ask: Why?\n  choose: A",
  ] {
    expect read("{start}\n\n{entry}") fails BadEntry { .. }
  }
}

test "a line that would replace an earlier one is refused, and so is a repeated choice" {
  for mistake in [
    "  choose: Yes | No\n  number: 9 years, usually 4",
    "  choose: Yes | No | Yes",
    "  choose: A\n  ask: How?",
  ] {
    expect read(with_lines(mistake)) fails BadEntry { first_line: "NEW 5s New" }
  }

  file = read(with_lines("  choose: Yes | No\n  if: AGE 2..4\n  if: PET Cat"))
  expect file.bank.questions[2].conditions.size == 2
}

table Line   | text: Str                    | part: Str {
  ask        | "ask: Why?"                  | "wording"
  ask_again  | "ask: How?"                  | "wording"
  also       | "also: one"                  | "keywords"
  also_again | "also: two"                  | "keywords"
  choose     | "choose: Yes | No"           | "scale"
  number     | "number: 9 years, usually 4" | "scale"
  age        | "if: AGE 2..4"               | "condition"
  pet        | "if: PET Cat"                | "condition"
}

test "an entry is read just when it has one wording, one scale and at most one line of keywords" (
  more: List<Line>,
  turn: u8,
) {
  var lines: List<Line> = [:ask, :choose]
  for line in more[..min(more.size, 3)] { lines.insert(turn % (lines.size + 1), line) }
  entry = "{start}\n\nNEW 5s New\n{lines.map(line => line.text).join("\n")}"
  if ["wording", "keywords", "scale"].any(part => lines.count(line => line.part == part) > 1) {
    expect read(entry) fails BadEntry { first_line: "NEW 5s New" }
  } else {
    expect read(entry).bank.questions[2].conditions.size
      == lines.count(line => line.part == "condition")
  }
}

test "two choices that read the same are refused, whatever their odds or spacing" {
  (first, second) = (each("Yes", "Yes (3)", "Yes "), each("Yes", "Yes (5)", " Yes"))
  expect read(with_lines("  choose: {first} | No | {second}")) fails BadEntry { .. }
}
