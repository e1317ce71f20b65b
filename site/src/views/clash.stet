// Says and shows why nobody could reach a question.
import icons { Icon }
import ../desk
import ../rules/clashes { Clash }
import ../rules/words

// Draws nothing for a question that someone could reach.
pub view ClashNotes(at: Size) {
  :blocked(found) = desk.verdicts[at] else return

  for i, clash in found key i { <ClashNote clash={clash}/> }
}

view ClashNote(clash: Clash) {
  <p class="clash">
    <Icon name={icons.ban}/>
    <span><strong>"Nobody could reach this. "</strong>{words.clash(desk.bank, clash)}</span>
  </p>
}

// Each condition is a row that's filled where it accepts an answer, and no column is filled in all.
pub view ClashDiagram(clash: Clash) {
  lead_in = desk.bank.questions[clash.lead_in]

  <figure>
    <ClashNote clash={clash}/>
    <div class="diagram" aria-hidden="true">
      for row, gate in clash.gates key row {
        <span class="needed-for">
          {desk.title(gate.question)}
          if gate.is_designers(desk.merged) { " (your condition)" }
        </span>
        <div class="strip" class.choices={lead_in.scale is :choices(_)}>
          for answer in 0..lead_in.answer_count() {
            <i class.accepted={gate.condition.answers.has(Size(answer))}></i>
          }
        </div>
      }
      <span></span>
      match lead_in.scale {
        :choices(labels) => <div class="axis choices">
          for label in labels { <span>{label}</span> }
        </div>
        :number(highest, unit) => <div class="axis">
          <span>"0"</span><span>{lead_in.title}</span><span>"{highest} {unit}"</span>
        </div>
        :written => {}
      }
    </div>
  </figure>
}
