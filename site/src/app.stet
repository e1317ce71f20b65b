import icons { Icon }
import widgets/toasts
import widgets/tooltips
import ./attention
import ./keys
import ./views/details { Details }
import ./views/finder { Finder }
import ./views/left_out { LeftOut }
import ./views/street { Street }
import ./views/tray { TrayDock }
import ./views/unsaved { Unsaved }
import ./views/visit { Visit }
import ./views/writing { Writing }
import ./desk

view Page() {
  <div class="workbench" on.keydown={keys.press(event)}>
    <main>
      <header class="masthead">
        <h1><Icon name={icons.split}/>"Survey Question Bank"</h1>
        <p>"What a question really costs, once you count the ones that have to come first."</p>
      </header>
      <LeftOut/>
      <Street/>
      <Finder/>
    </main>
    <TrayDock/>
    if attention.question is some(at) { <Details key={desk.code_of(at)} at={at}/> }
    if attention.home is some(home) { <Visit home={home}/> }
    if attention.writing is some(subject) { <Writing subject={subject}/> }
    <Unsaved/>
    <toasts.ToastList/>
    <tooltips.Tooltips/>
  </div>
}
