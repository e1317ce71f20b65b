// The bank that the page uses. It's read when the page is built, so a mistake in it stops the
// build.
import ../rules/survey { Person }
import ./bank_file { BankFile }
import ./sample

const source: Str = embed "questions.txt"

pub const file: BankFile = bank_file.read(source) catch problem {
  panic("questions.txt can't be read at: {problem.first_line}")
}

pub const age: Size = file.bank.find("AGE") else panic("the bank has to ask for ages")

// A small study of commuting, for someone who has an empty tray.
pub const example_picks: List<Text> = ["MODE", "JOURNEY", "DROPOFF"]

pub fn people() -> List<Person> { sample.draw(file, 12) }
