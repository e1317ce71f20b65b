// What the designer is working on, and all that follows from it.
import ./data/library
import ./data/sample
import ./rules/clashes
import ./rules/survey { Survey }
import ./rules/words

var people = library.people()

pub live bank = library.file.bank
pub live survey = Survey(@bank, @people)
pub live verdicts = @bank.places().map(at => clashes.judge(@bank, at))
pub live picks = List<Size>()
pub live questionnaire = List<Size>()

pub fn minutes(sample_seconds: Int) -> Text {
  words.minutes(sample_seconds, sample.household_count)
}
