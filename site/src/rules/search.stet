// Finds questions by topic and by the words that someone typed.
import text_search
import unicode
import ./bank { Bank, Question }

// Each typed word has to begin a word of the question, so "commut" finds "commuting", but "rent"
// doesn't find "parent". With no topic, it looks in all of them.
pub fn find(bank: Bank, typed: Str, topic: Str?) -> List<Size> {
  wanted = words_of(typed)
  bank.places().filter(at => {
    question = bank.questions[at]
    (topic is none or topic == question.topic) and has_words(question, wanted)
  })
}

fn has_words(question: Question, wanted: [Text]) -> Bool {
  if wanted.is_empty() { return true }
  own = words_of(
    "{question.code} {question.topic} {question.title} {question.wording} {question.keywords}"
  )
  wanted.all(start => own.any(word => word.starts_with(start)))
}

fn words_of(text: Str) -> List<Text> {
  folded = text_search.fold(text)
  unicode
    .split_where(folded, char => not unicode.is_word_char(char))
    .filter(word => not word.is_empty())
    .map(word => Text(word))
}

// Returns the bank's topics, in the order that they first come.
pub fn topics(bank: Bank) -> List<Text> {
  var seen = List<Text>()
  for question in bank.questions {
    if not seen.has(question.topic) { seen.push(question.topic) }
  }

  seen
}
