import ../desk

// The label on a question that the designer wrote. It draws nothing for one of the bank's.
pub view Untested(at: Size) {
  if desk.bank.questions[at].is_untested() { <span class="untested badge">"Untested"</span> }
}
