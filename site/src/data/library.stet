// The bank that the page uses. It's read when the page is built, so a mistake in it stops the
// build.
import ./bank_file { BankFile }

const source: Str = embed "questions.txt"

pub const file: BankFile = bank_file.read(source) catch problem {
  panic("questions.txt can't be read at: {problem.first_line}")
}
