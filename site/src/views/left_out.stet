// Tells the designer what was left out of their saved tray, until they dismiss it.
import ../desk
import ../rules/words

pub view LeftOut() {
  losses = desk.left_out
  filters = losses.filter_map(loss => if loss is :filter(filter) { filter } else { none })
  moved =
    losses.filter_map(loss => if loss is :place(code) { words.name(desk.bank, code) } else { none })

  if losses.is_empty() { return }
  <div class="left-out alert warning" role="alert">
    <div class="losses">
      if losses.has(:tray) { <p>"Your saved tray couldn’t be read."</p> }
      if losses.any(loss => loss is :pick(_) | :filter(_) | :mark(_)) {
        <p>"These don’t fit the question bank, and were left out of your saved tray:"</p>
        <ul>
          for i, loss in losses key i {
            match loss {
              :pick(code) => <li>"The pick {words.name(desk.bank, code)}"</li>
              :filter(filter) => <li>
                "The condition {words.saved_condition(desk.bank, filter, filters)}"
              </li>
              :mark(code) => <li>"The “Already known” mark on {words.name(desk.bank, code)}"</li>
              :tray | :place(_) => {}
            }
          }
        </ul>
      }
      if not moved.is_empty() {
        <p>
          "These questions of yours came after one that the bank no longer has, and were put last:"
        </p>
        <ul>
          for i, name in moved key i { <li>{name}</li> }
        </ul>
      }
    </div>
    <button class="small" on.click={desk.dismiss(losses)}>"Dismiss"</button>
  </div>
}
