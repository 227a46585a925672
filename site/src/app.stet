import icons { Icon }
import widgets/dialog
import widgets/toasts
import ./keys
import ./pointer
import ./sound { BrowserSpeaker, Speaker }
import ./views/dock { Dock }
import ./views/gauges { Gauges }
import ./views/help { Help }
import ./views/program { Program }
import ./views/seals { Seals }
import ./views/stage { Stage }

with Speaker = BrowserSpeaker {}

view Page() {
  <main
    class="dark"
    on.mount={pointer.follow_fingers()}
    on.keydown={
      sound.wake()
      keys.press(event)
    }
    on.keyup={keys.lift(event)}
    on.pointerdown={
      sound.wake()
      pointer.press_button(event)
    }
    on.pointerup={sound.wake()}
  >
    <Stage/>
    <Dock/>
    <aside>
      <h1>"A Fern Made of " <em>"Blowers"</em></h1>
      <Program/>
      <Gauges/>
      <Seals/>
      <footer class="row">
        <button class="small" on.click={keys.show_help(true)}>
          <Icon name={icons.book_open}/>"How it works"
        </button>
      </footer>
    </aside>
    if keys.is_help_open { <Help/> }
    <dialog.ConfirmDialog/>
    <toasts.ToastList/>
  </main>
}
