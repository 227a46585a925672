// A browser makes no click for a finger while another is down, as one is to hold the breath.
import browser
import ./breath

// Presses the button that a second finger has landed on.
pub fn press_button(event: PointerEvent) {
  if not event.touch or not breath.is_held_by_another_finger(event.id) { return }
  touched = browser.event_of(event.handle)?.target?.as<Element>() else return
  buttons = document.query_selector_all("button")
  if buttons.find_where(button => button.contains(touched)) is some(position) {
    Window.click_match("button", position)
  }
}
