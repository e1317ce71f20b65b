import icons { Icon }
import widgets/shortcuts
import widgets/toasts
import widgets/tooltips
import ./attention
import ./desk
import ./views/details { Details }
import ./views/finder { Finder }
import ./views/street { Street }
import ./views/tray { TrayDock }
import ./views/visit { Visit }

type Shortcut = search | undo | redo

view Page() {
  var listener = shortcuts.Listener()
  live commands = [
    shortcuts.Command { id: Shortcut.search, label: "Search", keys: "/" },
    shortcuts.Command { id: Shortcut.undo, label: "Undo", keys: "mod+z" },
    shortcuts.Command { id: Shortcut.redo, label: "Redo", keys: "mod+shift+z" },
  ]

  <div
    class="workbench"
    on.keydown={if @listener.press(event, @commands) is some(shortcut) { run(shortcut) }}
  >
    <main>
      <header class="masthead">
        <h1><Icon name={icons.split}/>"Survey Question Bank"</h1>
        <p>"What a question really costs, once you count the ones that have to come first."</p>
      </header>
      <Street/>
      <Finder/>
    </main>
    <TrayDock/>
    if attention.question is some(at) { <Details key={at} at={at}/> }
    if attention.home is some(home) { <Visit home={home}/> }
    <toasts.ToastList/>
    <tooltips.Tooltips/>
  </div>
}

fn run(shortcut: Shortcut) {
  match shortcut {
    :search => Window.focus("search")
    :undo => desk.undo_step()
    :redo => desk.redo_step()
  }
}
