// The keyboard's shortcuts. A key never leaves a dialog, so each dialog passes its own to `press`,
// as the page does.
import widgets/shortcuts
import ./attention
import ./history

type Shortcut = search | undo | redo

var listener = shortcuts.Listener()

live commands = [
  shortcuts.Command { id: Shortcut.search, label: "Search", keys: "/" },
  shortcuts.Command { id: Shortcut.undo, label: "Undo", keys: "mod+z" },
  shortcuts.Command { id: Shortcut.redo, label: "Redo", keys: "mod+shift+z" },
]

pub fn press(key: KeyEvent) {
  shortcut = @listener.press(key, @commands) else return
  match shortcut {
    :search => Window.focus("search")

    // In a form, these are meant for a slip in the form, and would change the tray unseen. They're
    // still taken from the browser, which would undo the typing in some other field.
    :undo | :redo if attention.is_filling_in => {}
    :undo => history.undo_step()
    :redo => history.redo_step()
  }
}
