// Warns of changes that couldn't be saved, for as long as there are any.
import ../saving

pub view Unsaved() {
  if not saving.is_unsaved { return }

  // The warning moves into whichever dialog is on top, and needs a parent of its own for that.
  <div class="holder">
    <p class="unsaved" role="alert" popover="manual" on.mount={Window.show_above_modals(element)}>
      <span>
        <strong>"Your changes aren’t saved."</strong>
        " Reloading or closing this tab will lose them."
      </span>
    </p>
  </div>
}
