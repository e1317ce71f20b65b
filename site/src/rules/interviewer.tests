// An interviewer who has nothing but the script's text. They share no code with what wrote it, and
// panic at a line that can't be read, or can be read in two ways.
import ./bank { Bank }

// `passing` has the answers that pass, as box numbers or as the numbers themselves.
data Line { entry: Int, passing: List<Int> }

pub data Entry {
  wording: Text,
  lines: List<Line>,
  boxes: List<Text>,
  highest: Int,
  is_copied: Bool,
}

pub fn read(script: Str) -> List<Entry> {
  var entries = List<Entry>()
  for paragraph in script.split_text("\n\n").list()[1..] {
    rows = paragraph.lines()
    if not rows[0].starts_with("Q{entries.size + 1}. ") { panic("it's misnumbered: {rows[0]}") }
    is_copied = rows[1] == "DON'T ASK: COPY FROM RECORDS"
    first_if = if is_copied { "COPY ONLY IF Q" } else { "ASK IF Q" }
    var entry = Entry { wording: "", lines: [], boxes: [], highest: -1, is_copied }
    for row in rows[if is_copied { 2 } else { 1 }..] {
      if row == "ASK ALL" and not is_copied { continue }
      if row.starts_with("NOBODY COULD REACH THIS.") { continue }
      if row.starts_with("  ____") { continue }
      if row.strip_prefix(if entry.lines.is_empty() { first_if } else { "AND IF Q" })
          is some(rest) {
        (number, some(phrase)) = rest.cut_text(" is ") else panic("it can't be read: {row}")
        earlier = number_in(number) - 1
        entry.lines.push(Line { entry: earlier, passing: passing(entries[earlier], phrase) })
      } else if row.strip_prefix("  [ ] ") is some(label) {
        entry.boxes.push(label)
      } else if row.starts_with("  ___ ") {
        entry.highest = number_in(row.cut_text("(0 to ").1?.strip_suffix(")") else "")
      } else if entry.wording.is_empty() {
        entry.wording = row
      } else {
        panic("it can't be read: {row}")
      }
    }

    entries.push(entry)
  }

  entries
}

// Interviews one person, and returns the places in the bank of the questions that they heard. The
// bank is only the person's, who knows each question by its wording. Their records have `answers`
// too, even to questions that they'd have skipped.
pub fn interview(entries: [Entry], bank: Bank, answers: [Size]) -> List<Size> {
  var noted = List<Int?>(), heard = List<Size>()
  for entry in entries {
    if not entry.lines.all(line => noted[line.entry] is some(said) and line.passing.has(said)) {
      noted.push(none)
      continue
    }

    at = bank.questions.find_where(it => it.wording == entry.wording) else panic("it's in the bank")
    if not entry.is_copied { heard.push(at) }
    noted.push(match bank.questions[at].scale {
      :choices(labels) => Int(entry.boxes.find(labels[answers[at]]) else panic("it has a box"))
      :number(..) | :written => Int(answers[at])
    })
  }

  heard
}

fn passing(entry: Entry, phrase: Str) -> List<Int> {
  if phrase == "no answer at all" { return [] }
  if not entry.boxes.is_empty() {
    [reading] = readings(entry.boxes, phrase) else panic("it hasn't just one meaning: {phrase}")
    return reading
  }

  (low, high) = match phrase.words().list() {
    ["any", "answer"] => (0, entry.highest)
    ["up", "to", top, _] => (0, number_in(top))
    [bottom, _, "or", "more"] => (number_in(bottom), entry.highest)
    [bottom, "to", top, _] => (number_in(bottom), number_in(top))
    else => return phrase.words().list().filter_map(word => word.to_int())
  }

  List.filled_by(high + 1 - low, step => low + step)
}

// Every way to take a phrase as a list of these boxes, whose labels may have "or" in them too.
pub fn readings(boxes: [Text], phrase: Str) -> List<List<Int>> {
  var found = List<List<Int>>()
  for box, label in boxes {
    if phrase == label { found.push([box]) }
    for joiner in [", ", " or "] {
      rest = phrase.strip_prefix("{label}{joiner}") else continue
      for reading in readings(boxes, rest) { found.push([Int(box)] + reading) }
    }
  }

  found
}

fn number_in(word: Str) -> Int { word.to_int() else panic("it isn't a number: {word}") }
