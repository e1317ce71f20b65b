// Reads a bank in the format that's described at the top of questions.txt.
import ../rules/bank { Bank, Condition, Question, Scale, Seconds }

// `odds` has, for each question, how likely the sample is to give each of its answers.
pub data BankFile { bank: Bank, odds: List<List<F64>> }

pub data BadEntry { first_line: Text }

pub fn read(text: Str) -> BankFile {
  var file = BankFile { bank: Bank(), odds: [] }, topic = ""
  for paragraph in text.split_text("\n\n") {
    lines = paragraph.lines().map(line => line.trim()).filter(line => not line.starts_with("#"))
    first_line = lines.first() else continue
    if first_line.strip_prefix("== ") is some(heading) {
      if lines.size > 1 { fail BadEntry { first_line } }
      topic = heading
      continue
    }

    (question, odds) = read_question(file.bank, topic, lines) else fail BadEntry { first_line }
    file.bank.add(question) catch _ { fail BadEntry { first_line } }
    file.odds.push(odds)
  }

  file
}

fn read_question(earlier: Bank, topic: Str, lines: [Str]) -> (Question, List<F64>)? {
  (code, some(rest)) = lines[0].cut(' ') else return none
  (time, some(title)) = rest.cut_text("s ") else return none
  seconds = try Seconds.of(try time.to_int())
  var question = Question { code, title, topic, wording: "", seconds, scale: :choices([]) }
  var odds = List<F64>()
  for line in lines[1..] {
    (label, some(value)) = line.cut_text(": ") else return none

    // Only conditions add up. Any other line that came twice would replace the first.
    match label {
      "ask" if question.wording.is_empty() => question.wording = value
      "also" if question.keywords.is_empty() => question.keywords = value
      "choose" if odds.is_empty() => (question.scale, odds) = try read_choices(value)
      "number" if odds.is_empty() => (question.scale, odds) = try read_number(value)
      "if" => question.conditions.push(try read_condition(earlier, value))
      else => return none
    }
  }

  if question.wording.is_empty() { none } else { (question, odds) }
}

// Reads "Yes (16) | No (84)".
fn read_choices(text: Str) -> (Scale, List<F64>)? {
  var labels = List<Text>(), odds = List<F64>()
  for choice in text.split_text(" | ") {
    (label, weight) = choice.cut_text(" (")
    labels.push(label.trim())
    odds.push(try (try (weight else "1)").strip_suffix(")")).to_float())
  }

  (:choices(labels), odds)
}

// Reads "80 hours, usually 35". The odds fall away on each side of the usual answer.
fn read_number(text: Str) -> (Scale, List<F64>)? {
  [top, unit, "usually", middle] = text.words().list() else return none
  highest = try u8.of(try top.to_int())
  usual = try middle.to_float()
  odds = List.filled_by(Size(highest) + 1, answer => {
    distance = (F64(answer) - usual) / (usual * 0.45)
    (-distance * distance / 2.0).exp()
  })

  (:number(highest, try unit.strip_suffix(",")), odds)
}

// Reads "AGE 16..99" or "MODE Bus | Train".
fn read_condition(earlier: Bank, text: Str) -> Condition? {
  (code, some(accepted)) = text.cut(' ') else return none
  lead_in = try earlier.find(code)
  match earlier.questions[lead_in].scale {
    :number(..) => {
      (low, some(high)) = accepted.cut_text("..") else return none
      Condition.between(lead_in, try u8.of(try low.to_int()), try u8.of(try high.to_int()))
    }
    :choices(labels) => {
      var answers = List<Size>()
      for wanted in accepted.split_text(" | ") {
        answers.push(try labels.find_where(it => it == wanted.trim()))
      }

      Condition { lead_in, answers }
    }
    :written => none
  }
}
