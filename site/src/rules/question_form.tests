import ./examples { form }

fn faults(typed: QuestionForm) -> List<Field> {
  typed.problems(examples.small_bank()).map(it => it.field)
}

const good = form("Pet", [("Cat", 60), ("Dog", 40)])

expect faults(good).is_empty()

test "a blank form has a problem at each field that has to be filled in" {
  expect faults(QuestionForm { topic: "Test" })
    == [:title, :wording, :seconds, :label(0), :percent(0), :label(1), :percent(1)]
  expect faults(QuestionForm { topic: "Test", is_written: true }) == [:title, :wording, :seconds]
}

fn with_text(field: Field, text: Str) -> QuestionForm {
  var typed = copy good
  match field {
    :title => typed.title = text
    :wording => typed.wording = text
    else => typed.rows[0].label = text
  }

  typed
}

test "each text is one line that can be seen, and its limit counts what's seen" {
  (field, limit) = each((Field.title, 40), (Field.wording, 300), (Field.label(0), 40))
  for letter in ["x", "é", "e\u{301}", "👩‍👩‍👧"] {
    expect faults(with_text(field, " {letter.repeat(limit)}\u{a0}")).is_empty()
    expect faults(with_text(field, letter.repeat(limit + 1))) == [field]
  }

  for text in ["", "  ", "\u{a0}\u{3000}", "\u{200b}", "a\nb", "a\rb", "a\u{2028}b"] {
    expect faults(with_text(field, text)) == [field]
  }
}

test "no other question may have the title, in any case" {
  mine = OwnQuestion { ..examples.own_question(1, []), title: "Café" }
  whole = own.merged(examples.small_bank(), [mine])
  for title in [" age ", "CAFÉ", "cafe\u{301}"] {
    expect with_text(:title, title).problems(whole).map(it => it.field) == [:title]
  }

  expect with_text(:title, "Cafe").problems(whole).is_empty()
}

test "the seconds are whole, from 1 to 600" {
  for seconds in ["1", " 600 "] { expect faults(QuestionForm { ..good, seconds }).is_empty() }
  for seconds in ["0", "601", "-5", "1.5", "ten", "99999999999999999999"] {
    expect faults(QuestionForm { ..good, seconds }) == [:seconds]
  }
}

expect faults(QuestionForm { ..good, topic: "Pets" }) == [:topic]
expect faults(QuestionForm { ..good, after: "GONE" }) == [:place]

fn with_choices(count: Int) -> QuestionForm {
  form("Pet", List.filled_by(count, i => ("C{i}", if i == 0 { 100 } else { 0 })))
}

test "there are 2 to 12 choices, with their own labels and percentages that add up to 100" {
  for count in 0..15 {
    expect faults(with_choices(count)).is_empty() == (2 <= count <= 12)
  }

  expect faults(form("Pet", [("Yes", 50), ("Yes ", 50)])) == [:label(1)]
  expect faults(form("Pet", [("é", 50), ("e\u{301}", 50)])) == [:label(1)]
  expect faults(form("Pet", [("Yes", 60), ("No", 30)])) == [:choices]
  expect faults(form("Pet", [("Yes", 60), ("No", 41)])) == [:choices]
  expect faults(form("Pet", [("Yes", 110), ("No", -10)])) == [:percent(0), :percent(1)]
}

test "a form is read with its texts trimmed" {
  typed = QuestionForm { ..form(" Pet ", [(" Cat", 60), ("Dog ", 40)]), wording: " Which? " }
  expect typed.question(7, 8) == OwnQuestion {
    id: 7,
    title: "Pet",
    topic: "Test",
    wording: "Which?",
    seconds: 10,
    choices: [
      Choice { id: 8, label: "Cat", percent: 60 },
      Choice { id: 9, label: "Dog", percent: 40 },
    ],
  }

  expect QuestionForm { ..typed, is_written: true }.question(7, 8).choices.is_empty()
}
