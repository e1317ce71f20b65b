// Finds questions by topic and by the words that someone typed.
import text_search
import unicode
import ./bank { Bank, Question }

// Each typed word has to match a word of the question or of its choices. With no topic, it looks in
// all of them.
pub fn find(bank: Bank, typed: Str, topic: Str?) -> List<Size> {
  wanted = terms_of(typed)
  bank.places().filter(at => {
    question = bank.questions[at]
    (topic is none or topic == question.topic)
      and missing_from(question, wanted)
        .all(term => question.labels().any(label => term.is_among(words_of(label))))
  })
}

// For a question that was found only thanks to its choices, returns those that match a typed word.
pub fn matched_choices(question: Question, typed: Str) -> List<Text> {
  wanted = terms_of(typed)
  if missing_from(question, wanted).is_empty() { return [] }
  question.labels().filter(label => wanted.any(term => term.is_among(words_of(label))))
}

// A typed word, and what it may be the plural of.
data Term { start: Text, singulars: List<Text> }

fn terms_of(typed: Str) -> List<Term> {
  words_of(typed).map(word => Term { start: word, singulars: singulars_of(word) })
}

// "commut" finds "commuting", but "rent" doesn't find "parent". A singular has to be the whole
// word, so "cars" finds "car" but not "care".
fn Term.is_among(self, words: [Text]) -> Bool {
  words.any(word => word.starts_with(@start) or @singulars.has(word))
}

// Spelling can't tell "buses" from "houses", so each ending that fits gives a singular.
fn singulars_of(word: Str) -> List<Text> {
  var singulars = List<Text>()
  if word.strip_suffix("s") is some(stem) { singulars.push(stem) }
  if word.strip_suffix("es") is some(stem)
      and ["s", "x", "ch", "sh"].any(it => stem.ends_with(it)) {
    singulars.push(stem)
  }

  if word.strip_suffix("ies") is some(stem) { singulars.push("{stem}y") }
  singulars.filter(it => it.char_count() >= 3)
}

// Returns the terms that the question doesn't match without its choices.
fn missing_from(question: Question, wanted: [Term]) -> List<Term> {
  if wanted.is_empty() { return [] }

  // The designer never sees the codes of their own questions.
  code = if question.is_own { "" } else { question.code }
  words =
    words_of("{code} {question.topic} {question.title} {question.wording} {question.keywords}")
  wanted.filter(term => not term.is_among(words))
}

fn words_of(text: Str) -> List<Text> {
  folded = text_search.fold(text)
  unicode
    .split_where(folded, char => not unicode.is_word_char(char))
    .filter(word => not word.is_empty())
    .map(word => Text(word))
}

// Returns the bank's topics, in the order that they first come. The designer's questions don't
// count, since they can be put anywhere.
pub fn topics(bank: Bank) -> List<Text> {
  var seen = List<Text>()
  for question in bank.questions {
    if not question.is_own and not seen.has(question.topic) { seen.push(question.topic) }
  }

  seen
}
