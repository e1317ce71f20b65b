// A question of the designer's as it's typed, and what may be wrong with it.
import unicode
import ./bank { Bank, Seconds }
import ./own { Choice, OwnQuestion, Place, max_choices, min_choices }
import ./search
import ./shares { Percent }

const max_title = 40
const max_wording = 300
const max_label = 40

// `choice` is the id of the saved choice that it stands for, if any.
pub data Row { key number: Int, choice: Size? = none, label: Text = "", percent: Text = "" }

// `after` is the code of any question, or none for last. The rows are kept while `is_written`, in
// case the designer changes their mind.
pub data QuestionForm {
  title: Text = "",
  wording: Text = "",
  topic: Text,
  seconds: Text = "",
  after: Text? = none,
  is_written: Bool = false,
  rows: List<Row> = [Row { number: 0 }, Row { number: 1 }],
}

// The form for a saved question. `whole` is the bank with the designer's questions in it.
pub fn QuestionForm.showing(whole: Bank, question: OwnQuestion) -> QuestionForm {
  at = whole.find(question.code()) else panic("it's among them")
  var form = QuestionForm {
    title: question.title,
    wording: question.wording,
    topic: question.topic,
    seconds: "{question.seconds}",
    after: if at == whole.size() - 1 { none } else { whole.questions[at - 1].code },
    is_written: question.choices.is_empty(),
  }

  if not form.is_written {
    form.rows = List.filled_by(question.choices.size, number => {
      choice = question.choices[number]
      Row { number, choice: choice.id, label: choice.label, percent: "{choice.percent}" }
    })
  }

  form
}

// Returns the newest form, with each field that has been changed since this one was opened.
pub fn QuestionForm.over(self, opened: QuestionForm, take newest: QuestionForm) -> QuestionForm {
  if @title != opened.title { newest.title = @title }
  if @wording != opened.wording { newest.wording = @wording }
  if @topic != opened.topic { newest.topic = @topic }
  if @seconds != opened.seconds { newest.seconds = @seconds }
  if @after != opened.after { newest.after = @after }
  if @is_written != opened.is_written or (not @is_written and @rows != opened.rows) {
    (newest.is_written, newest.rows) = (@is_written, @rows)
  }

  newest
}

pub fn QuestionForm.add_row(edit self) {
  @rows.push(Row { number: (@rows.last()?.number else -1) + 1 })
}

pub fn QuestionForm.place(self) -> Place {
  if @after is some(code) { :after(code) } else { :last }
}

// A label or a percentage is known by its row's number.
pub type Field = title | wording | topic | seconds | place | choices | label(Int) | percent(Int)

pub data Problem { field: Field, message: Text }

// `whole` is the bank with the designer's other questions in it.
pub fn QuestionForm.problems(self, whole: Bank) -> List<Problem> {
  checks: List<(Field, Text?)> = [
    (:title, line_problem(@title, max_title) else title_problem(@title, whole)),
    (:wording, line_problem(@wording, max_wording)),
    (:topic, unless(search.topics(whole).has(@topic), "Choose one of the bank’s topics.")),
    (:seconds, unless(seconds_in(@seconds) is not none, "Enter whole seconds from 1 to 600.")),
    (:place, unless(has_place(whole, @after), "That question has been deleted. Choose another.")),
  ]
  (checks + @choice_checks()).filter_map(((field, message)) => Problem {
    field,
    message: try message,
  })
}

fn QuestionForm.choice_checks(self) -> List<(Field, Text?)> {
  if @is_written { return [] }
  var checks = List<(Field, Text?)>()
  for i, row in @rows {
    is_new = @rows[..i].all(it => label_in(it) != label_in(row))
    repeat = unless(is_new, "Another choice has this label.")
    checks.push((:label(row.number), line_problem(row.label, max_label) else repeat))
    is_whole = percent_in(row) is not none
    checks.push((:percent(row.number), unless(is_whole, "Enter a whole percentage from 0 to 100.")))
  }

  checks + [(Field.choices, set_problem(@rows))]
}

fn unless(is_fine: Bool, message: Str) -> Text? {
  if is_fine { none } else { message }
}

fn line_problem(typed: Str, limit: Int) -> Text? {
  line = unicode.trim(typed)
  var is_visible = false
  for char in line.chars {
    if char is '\n'..='\r' | '\u{85}' | '\u{2028}' | '\u{2029}' { return "Keep it to one line." }
    if not char.is_space() and not unicode.is_default_ignorable(char) { is_visible = true }
  }

  if not is_visible { return "This can’t be empty." }
  count = unicode.grapheme_count(line)
  unless(count <= limit, "Use up to {limit} characters. This has {count}.")
}

fn title_problem(typed: Str, whole: Bank) -> Text? {
  wanted = unicode.name_key(typed)
  other = try whole.questions.first_where(it => unicode.name_key(it.title) == wanted)
  "Another question already has the title “{other.title}”."
}

fn has_place(whole: Bank, after: Text?) -> Bool {
  code = after else return true
  whole.find(code) is not none
}

fn set_problem(rows: [Row]) -> Text? {
  if not (min_choices <= rows.size <= max_choices) {
    return "Give it {min_choices} to {max_choices} choices, or a written answer."
  }

  // A percentage that can't be read has its own message.
  var total = 0
  for row in rows { total += try percent_in(row) }
  unless(total == 100, "The percentages have to add up to 100. These come to {total}.")
}

fn seconds_in(typed: Str) -> Seconds? { Seconds.of(try unicode.trim(typed).to_int()) }

fn percent_in(row: Row) -> Percent? { Percent.of(try unicode.trim(row.percent).to_int()) }

// An accent can be typed in two ways that look the same.
fn label_in(row: Row) -> Text { unicode.nfc(unicode.trim(row.label)) }

// Reads a form that has no problems. Its new choices get ids from `free_id` up.
pub fn QuestionForm.question(self, id: Size, free_id: Size) -> OwnQuestion {
  rows: [Row] = if @is_written { [] } else { @rows }
  OwnQuestion {
    id,
    title: unicode.trim(@title),
    topic: @topic,
    wording: unicode.trim(@wording),
    seconds: seconds_in(@seconds) else panic("the form has no problems"),
    choices: List.filled_by(rows.size, i => Choice {
      id: rows[i].choice else (free_id + i),
      label: label_in(rows[i]),
      percent: percent_in(rows[i]) else panic("the form has no problems"),
    }),
  }
}
