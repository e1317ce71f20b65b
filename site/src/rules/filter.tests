import json
import ./bank { Scale }
import ./draft { Draft }
import ./examples
import ./narrowing { narrowed }

// Saves a condition on a lead-in with one scale, and returns what it passes once that has another.
fn reopened(before: Scale, answers: List<Size>, after: Scale) -> List<Size>? {
  [made_in, opened_in] = [before, after].map(scale => {
    var bank = Bank()
    bank.add(examples.question("LEAD", 5, scale, []))
    bank.add(examples.question("NEXT", 5, :choices(["A"]), []))
    bank
  }) else panic("there are two")

  saved = json.encode(Draft { filters: [Filter(made_in, 1, Condition { lead_in: 0, answers })] })
  narrowed(opened_in, json.decode<Draft>(saved).filters).questions[1].conditions.first()?.answers
}

test "a filter is kept just while its lead-in offers all its answers" {
  (abc, to_nine) = (Scale.choices(["A", "B", "C"]), Scale.number(9, "days"))
  expect reopened(abc, [0, 2], :choices(["New", "C", "A"])) == [2, 1]
  expect reopened(abc, [2], :choices(["C"])) == [0]
  expect reopened(abc, [0, 2], :choices(["A", "B", "D"])) is none
  expect reopened(to_nine, [8, 9], :number(20, "days")) == [8, 9]
  expect reopened(to_nine, [7, 8], :number(8, "days")) == [7, 8]
  expect reopened(to_nine, [8, 9], :number(8, "days")) is none
  expect reopened(abc, [1], to_nine) is none and reopened(to_nine, [1], abc) is none
  expect reopened(abc, [0], :written) is none and reopened(to_nine, [0], :written) is none
}
