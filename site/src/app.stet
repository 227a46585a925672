import ./breath
import ./views/stage { Stage }
import ./world

view Page() {
  <main
    class="dark"
    on.keydown={
      if event.key == " " {
        event.prevent_default()
        breath.hold(:key(event.key))
      }
    }
    on.keyup={breath.let_go(:key(event.key))}
  >
    <Stage/>
    <p id="air">"{world.current.fern.air.sum()} units of air"</p>
  </main>
}
