// Undo and Redo, for the changes that this tab has made to the tray.
import extra/undo
import ./rules/draft { Draft, Tray }
import ./saving

// The steps lead back and forward from `as_left`, which is the tray as this tab last left it. They
// can be taken only while that's still the saved tray, or they'd erase another tab's work.
var steps = undo.History<Tray>.new()
var as_left = Draft {}.tray()
live is_as_left = saving.current.tray() == @as_left

pub live can_undo = @is_as_left and @steps.can_undo()
pub live can_redo = @is_as_left and @steps.can_redo()

pub fn undo_step() {
  var tray = copy @as_left
  if @steps.undo(edit tray) { restore(tray) }
}

pub fn redo_step() {
  var tray = copy @as_left
  if @steps.redo(edit tray) { restore(tray) }
}

// The swap is refused if another tab has changed the tray, even if this one hasn't heard.
fn restore(tray: Tray) {
  expected = copy @as_left
  if saving.save(it => it.swap_tray(expected, tray)) { @as_left = tray } else { @steps.clear() }
}

// Makes one step of a change that has been saved, unless it changed nothing.
pub fn record(before: Draft, after: Draft) {
  catch_up(before)
  if before != after { @steps.record(before.tray()) }
  @as_left = after.tray()
}

// Starts afresh from the draft that a save found, if another tab has changed its tray.
pub fn catch_up(found: Draft) {
  if found.tray() == @as_left { return }
  @steps.clear()
  @as_left = found.tray()
}
