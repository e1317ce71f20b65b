// The labels that go with a question, wherever it's listed.
import icons { Icon }
import ../desk
import ../rules/words

// Draws nothing for a question of the bank's that isn't known.
pub view Badges(at: Size) {
  question = desk.bank.questions[at]

  if question.is_untested() { <span class="untested badge">"Untested"</span> }
  if question.is_known { <span class="known badge">"Known"</span> }
}

// A reminder that the question is no longer asked as the bank has it.
pub view DesignersConditions(at: Size) {
  for i, condition in desk.designers_conditions(at) key i {
    <p class="only-if">
      <Icon name={icons.funnel}/>"Only if {words.condition(desk.bank, condition)}"
    </p>
  }
}
