import ../desk

// The label on a question that's answered from records. It draws nothing for any other.
pub view Known(at: Size) {
  if desk.bank.questions[at].is_known { <span class="known badge">"Known"</span> }
}
