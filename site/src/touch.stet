// A browser makes no click for a finger while another is down, as one is to hold the breath. So the
// page works out for itself what a finger means.
import browser
import ./breath
import ./rules/fingers { Fingers }

// All but those that hold the breath, which may slide about as they like.
var fingers = Fingers()

// This listens to the whole window, since a spread may have only one finger on the fern. It hears
// each event after the page's own handlers have.
pub fn follow_fingers() {
  window.on_pointerdown(event => {
    if event.pointer_type != "touch" { return }

    // No other finger is down then, even if its lifting was never reported.
    if event.is_primary { @fingers = Fingers() }
    if not breath.is_held_by(:finger(event.pointer_id)) {
      @fingers.land(event.pointer_id, event.client_x, event.client_y)
    }
  })

  window.on_pointermove(event => @fingers.slide(event.pointer_id, event.client_x, event.client_y))
  window.on_pointerup(event => @fingers.lift(event.pointer_id))
  window.on_pointercancel(event => @fingers.lift(event.pointer_id))
}

// Whether a finger that's being lifted has made a tap.
pub fn ends_tap(event: PointerEvent) -> Bool {
  @fingers.slide(event.id, event.client_x, event.client_y)
  @fingers.is_tapping(event.id)
}

// Presses the button that a second finger has landed on.
pub fn press_button(event: PointerEvent) {
  if not event.touch or not breath.is_held_by_another_finger(event.id) { return }
  touched = browser.event_of(event.handle)?.target?.as<Element>() else return
  buttons = document.query_selector_all("button")
  if buttons.find_where(button => button.contains(touched)) is some(position) {
    Window.click_match("button", position)
  }
}
