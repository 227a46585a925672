import widgets/toasts
import ./breath
import ./views/dock { Dock }
import ./views/gauges { Gauges }
import ./views/seals { Seals }
import ./views/stage { Stage }

view Page() {
  <main class="dark" on.keydown={press(event)} on.keyup={lift(event)}>
    <Stage/>
    <Dock/>
    <aside>
      <h1>"A Fern Made of " <em>"Blowers"</em></h1>
      <Gauges/>
      <Seals/>
    </aside>
    <toasts.ToastList/>
  </main>
}

// Space blows wherever the focus is, so it mustn't also press a button or scroll the page.
fn press(event: KeyEvent) {
  if event.key != " " { return }
  event.prevent_default()
  breath.hold(:key(event.key))
}

fn lift(event: KeyEvent) {
  if event.key == " " { event.prevent_default() }
  breath.let_go(:key(event.key))
}
