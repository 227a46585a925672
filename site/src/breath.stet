// Whether the child is blowing. Several things can hold the breath at once, and it lasts until all
// of them have let go.

pub type Hold = key(Text) | pointer(Int) | latch

var holds = Set<Hold>()

pub live is_blowing = not @holds.is_empty()
pub live is_latched = @holds.has(:latch)

pub fn hold(by: Hold) { _ = @holds.add(by) }

pub fn let_go(by: Hold) { _ = @holds.swap_remove(by) }

pub fn toggle_latch() {
  if @is_latched { let_go(:latch) } else { hold(:latch) }
}

// A key or a button that's let go in another window is never reported.
task let_go_on_blur {
  loop {
    await Window.wait_for(["blur"])
    @holds.retain(by => by == :latch)
  }
}
