// Writes, edits and deletes questions at random, on a draft and on a plain model, and compares
// them. The model is one list of questions, in which a condition is a set of ticks on its lead-in's
// choices. So it can't lose track of a choice that's renamed.
import json
import ./bank { Bank, Condition }
import ./draft { Draft }
import ./examples
import ./filter { Filter }
import ./narrowing { narrowed }
import ./own
import ./question_form { QuestionForm }
import ./routing
import ./survey { Person, Survey }

// `passes` has the code of each question whose condition this choice passes.
data Option { label: Text, passes: List<Text> = [] }
data Item { code: Text, options: List<Option> }

// Each number is wrapped round to choose a question or a choice.
type Edit = rename(u8) | swap_labels | add | remove(u8) | to_written | move(u8)
type Step = write(u8) | narrow(u8, u8, u8) | revise(u8, Edit, Edit?) | delete(u8)

// Each condition as its question, its lead-in and a label that passes.
fn ticks(model: [Item]) -> List<(Text, Text, Text)> {
  model
    .flat_map(
      item => item.options.flat_map(
        option => option.passes.map(code => (code, item.code, option.label))
      )
    )
    .sorted()
}

fn items_of(bank: Bank) -> List<Item> {
  bank.questions.map(it => Item {
    code: it.code,
    options: it.labels().map(label => Option { label }),
  })
}

fn place_of(model: [Item], code: Str) -> Size? { model.find_where(it => it.code == code) }

fn survey_of(bank: Bank, draft: Draft) -> Survey {
  people =
    List.filled_by(30, i => Person { name: "", home: 0, answers: examples.tangled_answers(i * 8) })
  Survey(
    narrowed(own.merged(bank, draft.questions), draft.filters),
    own.answering(bank, draft.questions, people),
  )
}

fn answers_to(survey: Survey, at: Size) -> List<Size> {
  survey.respondents.map(it => it.person.answers[at])
}

// Makes one edit to the form, and the same to the model.
fn make(change: Edit, edit form: QuestionForm, edit model: List<Item>, code: Str, fresh: Str) {
  var at = place_of(model, code) else panic("it's there")
  var item = model.remove(at)
  count = item.options.size
  match change {
    :rename(number) if count > 0 => {
      form.rows[number % count].label = fresh
      item.options[number % count].label = fresh
    }
    :swap_labels if count > 0 => {
      (item.options[0].label, item.options[1].label) = (form.rows[1].label, form.rows[0].label)
      for i in 0..2 { form.rows[i].label = item.options[i].label }
    }
    :add if 0 < count < 12 => {
      form.add_row()
      (form.rows[count].label, form.rows[count].percent) = (fresh, "0")
      item.options.push(Option { label: fresh })
    }
    :remove(number) if count > 2 => {
      form.rows.remove(number % count)
      for i in 0..count - 1 {
        form.rows[i].percent = if i < 2 { "50" } else { "0" }
      }

      item.options.remove(number % count)
    }
    :to_written => (form.is_written, item.options) = (true, [])
    :move(number) => {
      at = number % model.size + 1
      form.after = model[at - 1].code
    }
    else => form.title = fresh
  }

  model.insert(at, item)
}

// The conditions that have lost a tick, or no longer come after their lead-in.
fn broken(before: [Item], after: [Item]) -> Set<(Text, Text)> {
  (had, has) = (ticks(before).map(it => (it.0, it.1)), ticks(after).map(it => (it.0, it.1)))
  Set.of(had.filter(pair => {
    at = place_of(after, pair.0) else return false
    lead_in = place_of(after, pair.1) else return true
    at < lead_in or has.count(it => it == pair) < had.count(it => it == pair)
  }))
}

// The model takes the step even if the draft refuses it. Returns the code of the question changed.
fn take_step(
  bank: Bank,
  edit draft: Draft,
  edit model: List<Item>,
  step: Step,
  turn: Int,
) -> Text? {
  whole = own.merged(bank, draft.questions)
  match step {
    :write(number) => {
      at = number % model.size
      form = examples.form("T{turn}", [("A", 20), ("B", 30), ("C", 50)])
      draft.write(bank, QuestionForm { ..form, after: model[at].code })
      code = draft.picks.last() else panic("it's picked")
      model.insert(at + 1, Item { code, options: form.rows.map(it => Option { label: it.label }) })
      code
    }
    :narrow(one, other, bits) => {
      ends = [one, other].map(it => Size(it % model.size)).sorted()
      (code, options) = (copy model[ends[1]].code, model[ends[0]].options.size)
      answers =
        List.filled_by(options, i => Size(i)).filter(i => ((bits % 7 + 1) >> (i % 3)) & 1 == 1)
      if ends[0] == ends[1] or answers.is_empty() { return none }
      draft.narrow(Filter(whole, ends[1], Condition { lead_in: ends[0], answers }))
      for i, edit option in model[ends[0]].options {
        option.passes.retain(it => it != code)
        if answers.has(i) { option.passes.push(code) }
      }

      code
    }
    :revise(number, first, second) => {
      question = copy (try draft.questions.get(number % max(draft.questions.size, 1)))
      opened = QuestionForm.showing(whole, question)
      var form = copy opened
      make(first, edit form, edit model, question.code(), "First {turn}")
      if second is some(more) {
        make(more, edit form, edit model, question.code(), "Second {turn}")
      }

      draft.rewrite(bank, question.id, opened, form)
      question.code()
    }
    :delete(number) => {
      question = copy (try draft.questions.get(number % max(draft.questions.size, 1)))
      model.retain(it => it.code != question.code())
      for edit item in model {
        for edit option in item.options { option.passes.retain(it => it != question.code()) }
      }

      draft.delete(question.id)
      question.code()
    }
  }
}

fn compare(bank: Bank, model: [Item]) {
  expect bank.questions.map(it => it.code) == model.map(it => it.code)
  applied = bank.questions.flat_map(question => question.conditions.flat_map(condition => {
    lead_in = bank.questions[condition.lead_in]
    condition.answers.map(answer => (question.code, lead_in.code, lead_in.labels()[answer]))
  }))

  expect applied.sorted() == (ticks(model) + [banks_own]).sorted()
}

const banks_own: (Text, Text, Text) = ("Q3", "Q1", "B")

fn percentages(draft: Draft, code: Str) -> List<Int>? {
  draft.questions.first_where(it => it.code() == code)?.choices.map(it => Int(it.percent))
}

test "a change is refused just when it would break a condition, and otherwise upsets nothing else" (
  steps: List<Step>,
) {
  bank = examples.tangled_bank([examples.Link { question: 2, lead_in: 1, answer_bits: 1 }])
  var draft = Draft {}
  var model = items_of(bank)

  start: List<Step> = [:write(0), :write(3), :narrow(1, 4, 1), :narrow(4, 6, 3)]
  for turn, step in start + steps {
    (earlier, before) = (copy draft, survey_of(bank, draft))
    var wanted = copy model
    changed = take_step(bank, edit draft, edit wanted, step, turn) catch why {
      if why is :breaks(filters) and not filters.is_empty() {
        expect Set.of(filters.map(it => (it.question, it.lead_in))) == broken(model, wanted)
      } else {
        expect why == :too_many and step is :write(_) and model.size == bank.size() + 50
      }

      expect draft == earlier
      continue
    }

    expect step is :narrow(..) or broken(model, wanted).is_empty()
    model = wanted
    after = survey_of(bank, json.decode<Draft>(json.encode(draft)))
    compare(after.bank, model)
    for was, question in before.bank.questions {
      now = after.bank.find(question.code) else continue
      if percentages(earlier, question.code) == percentages(draft, question.code) {
        expect answers_to(after, now) == answers_to(before, was)
      } else {
        expect question.code == changed
      }

      if routing.pull_in(before.bank, [was]).all(at => before.bank.questions[at].code != changed) {
        expect after.reach(now) == before.reach(was)
      }
    }
  }
}

// Takes each step that isn't refused.
fn after_steps(bank: Bank, take draft: Draft, steps: [Step], first_turn: Int) -> Draft {
  for turn, step in steps {
    var model = items_of(own.merged(bank, draft.questions))
    _ = take_step(bank, edit draft, edit model, step, first_turn + turn) catch _ { continue }
  }

  draft
}

test "a mark that's taken off leaves no trace, whatever was written or changed meanwhile" (
  marked: u8,
  steps: List<Step>,
) {
  bank = examples.tangled_bank([])
  start = after_steps(bank, Draft {}, [:write(0), :write(3), :narrow(1, 4, 1)], 0)
  code = own.merged(bank, start.questions).questions[marked % 7].code
  var draft = copy start
  draft.set_known(code, true)
  draft = after_steps(bank, draft, steps, 3)
  expect draft.known.has(code) == (own.merged(bank, draft.questions).find(code) is not none)
  draft.set_known(code, false)
  expect draft == after_steps(bank, start, steps, 3)
}
