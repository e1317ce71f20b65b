import ../rules/filter { Filter }

fn upgraded(lead_in: Str, answers: List<Size>, meaning: Meaning = :places) -> Meaning {
  var draft = Draft { filters: [Filter { question: "SIGNAL", lead_in, answers, meaning }] }
  upgrade(edit draft)
  draft.filters[0].meaning
}

expect upgraded("ACTIVITY", [1, 5]) == :labels(["Self-employed", "At home"])
expect upgraded("SCHOOL", [1]) == :labels(["At home"])
expect upgraded("AGE", [30, 31]) == :numbers
expect upgraded("ACTIVITY", [6]) == :places and upgraded("GONE", [0]) == :places
expect upgraded("ACTIVITY", [1], meaning: :labels(["Boss"])) == :labels(["Boss"])
