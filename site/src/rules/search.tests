import ./examples

fn bank() -> Bank {
  plain = examples.question("X", 5, :choices(["A"]), [])
  var bank = Bank()
  bank.add(Question { ..plain, code: "RENT", topic: "Housing", wording: "What’s your rent?" })
  bank.add(Question {
    ..plain,
    code: "X1",
    topic: "Family",
    wording: "Are you a parent?",
    keywords: "children",
  })

  bank.add(Question {
    ..plain,
    code: "X2",
    topic: "Commuting",
    wording: "Do you stop at a café (on the way)?",
  })

  bank.add(Question { ..plain, topic: "Housing", wording: "Do your children share a room?" })
  bank
}

expect find(bank(), "  ", none) == [0, 1, 2, 3]
expect find(bank(), "rent", none) == [0]
expect find(bank(), "COMMUT", none) == [2]
expect find(bank(), "way, cafe?", none) == [2]
expect find(bank(), "what's", none) == [0]
expect find(bank(), "your rent…", none) == [0]
expect find(bank(), "«rent» · housing", none) == [0]
expect find(bank(), "child", none) == [1, 3]
expect find(bank(), "child", "Housing") == [3]
expect find(bank(), "child rent", none).is_empty()
expect find(bank(), "通勤", none).is_empty()
expect topics(bank()) == ["Housing", "Family", "Commuting"]

// These overlap in each way that a beginning or an ending could be taken for another word.
const vocabulary: List<Text> = """
  a as ax axe axes box boxes bus buses busy car care cares caring cars cities city dish dishes
  flies fly go goes man men ox oxes quiz quizes ski skies sky tie ties watch watches ты тыs
  """.words()
  .list()
  .map(word => Text(word))

// The model goes from a word to its plurals, where the search goes the other way.
fn is_found_by(word: Str, typed: Str) -> Bool {
  var plurals: List<Text> = ["{word}s"]
  if ["s", "x", "ch", "sh"].any(ending => word.ends_with(ending)) { plurals.push("{word}es") }
  if word.strip_suffix("y") is some(stem) { plurals.push("{stem}ies") }
  word.starts_with(typed) or (word.char_count() >= 3 and plurals.has(Text(typed)))
}

type Field = code | title | topic | wording | keywords | choice

fn question_with(word: Str, field: Field) -> Question {
  var question = examples.question("1", 5, :choices(["2"]), [])
  match field {
    :code => question.code = word
    :title => question.title = word
    :topic => question.topic = word
    :wording => question.wording = "3 {word}?"
    :keywords => question.keywords = word
    :choice => question.scale = :choices(["2", "3 {word}"])
  }

  question
}

test "a word is found by its beginnings and its plurals alone, wherever a question has it" {
  field = each(Field.all)
  for word in vocabulary {
    var one = Bank()
    one.add(question_with(word, field))
    expect vocabulary.filter(typed => find(one, typed, none) == [0])
      == vocabulary.filter(typed => is_found_by(word, typed))
  }
}

test "the words may be shared between a question and its choices, which show only if needed" {
  question =
    examples.question("TRAVEL", 5, :choices(["Car", "Bus", "Night bus", "Travel card"]), [])
  var one = Bank()
  one.add(question)
  expect find(one, "travel buses car", none) == [0] and find(one, "bus tram", none).is_empty()
  expect matched_choices(question, "buses") == ["Bus", "Night bus"]
  expect matched_choices(question, "night travels") == ["Night bus", "Travel card"]
  expect matched_choices(question, "travels").is_empty()
    and matched_choices(question, "").is_empty()
}

test "a question of the designer's is found by all but its code" {
  field = each(Field.all)
  var one = Bank()
  one.add(Question { ..question_with("bus", field), is_own: true })
  expect find(one, "bus", none).is_empty() == (field == :code)
}
