// An older page saved a condition's answers by place alone. old_choices.txt has each question's
// choices as that page had them, with none for a number. It must not follow edits to questions.txt.
import ../rules/draft { Draft }
import ../rules/filter { Meaning }

const source: Str = embed "old_choices.txt"

// Gives each such condition the labels or the numbers that it stood for when it was saved.
pub fn upgrade(edit draft: Draft) {
  for edit filter in draft.filters {
    if filter.meaning == :places { filter.meaning = meaning_of(filter.lead_in, filter.answers) }
  }
}

fn meaning_of(lead_in: Str, answers: [Size]) -> Meaning {
  line = source.lines().first_where(it => it.cut(':').0 == lead_in) else return :places
  (_, some(choices)) = line.cut_text(": ") else return :numbers
  labels = choices.split_text(" | ").list()
  if answers.any(answer => answer >= labels.size) { return :places }
  :labels(answers.map(answer => Text(labels[answer])))
}
