// What the mouse and the fingers do. A browser makes no click for a finger while another is down,
// as one is to hold the breath. So the page waits for no click, and works out what each one means.
import browser
import ./breath
import ./hand
import ./rules/fingers { Fingers }
import ./scene/geometry { Camera }
import ./using

// All but those that hold the breath, which may slide about as they like.
var fingers = Fingers()

// A snip may put a question under the pointer, and the rest of that click mustn't answer it, or
// take the focus from it.
pub live may_ask = hand.held == :craft(:snip)

// This listens to the whole window, since a spread may have only one finger on the fern. It hears
// each event after the page's own handlers have.
pub fn follow_fingers() {
  window.on_pointerdown(event => {
    if event.pointer_type != "touch" { return }

    // No other finger is down then, even if its lifting was never reported.
    if event.is_primary { @fingers = Fingers() }
    if not breath.is_held_by(:finger(event.pointer_id)) {
      @fingers.land(event.pointer_id, event.client_x, event.client_y)
    }
  })

  window.on_pointermove(event => @fingers.slide(event.pointer_id, event.client_x, event.client_y))
  window.on_pointerup(event => @fingers.lift(event.pointer_id))
  window.on_pointercancel(event => @fingers.lift(event.pointer_id))
}

// A mouse or a pen aims as it moves, and acts as soon as it's pressed.
pub fn move_over_fern(event: PointerEvent, camera: Camera) {
  if not event.touch { aim(event, camera) }
}

pub fn press_fern(event: PointerEvent, camera: Camera) {
  if not event.touch { act(event, camera) }
}

// A finger acts when it's lifted, since only then is it known to have been a tap.
pub fn lift_from_fern(event: PointerEvent, camera: Camera) {
  @fingers.slide(event.id, event.client_x, event.client_y)
  if @fingers.is_tapping(event.id) { act(event, camera) }
}

fn aim(event: PointerEvent, camera: Camera) {
  reach = (if event.touch { 22.0 } else { 16.0 }) * camera.pixel()
  hand.aim_at(:pointer(camera.spot_at(event.x, event.y), reach, camera.pixel()))
}

fn act(event: PointerEvent, camera: Camera) {
  leave_name()
  if event.button != 0 { return }
  aim(event, camera)
  using.use(hand.held)
  if event.touch { hand.aim_at(:nowhere) }
}

// The browser won't do this for a snip or a second finger. It has to come before any question,
// which gives the focus back to wherever it was.
fn leave_name() {
  if document.active_element?.as<HTMLInputElement>() is some(field) { field.blur() }
}

// Presses the button that a second finger has landed on.
pub fn press_button(event: PointerEvent) {
  if not event.touch or not breath.is_held_by_another_finger(event.id) { return }
  touched = browser.event_of(event.handle)?.target?.as<Element>() else return
  buttons = document.query_selector_all("button")
  if buttons.find_where(button => button.contains(touched)) is some(position) {
    Window.click_match("button", position)
  }
}
