// Whether the child is blowing. Several things can hold the breath at once, and it lasts until all
// of them have let go.

pub type Hold = key(Text) | pointer(Int) | finger(Int) | latch

var holds = Set<Hold>()

// One trick has to be done without blowing.
pub var is_allowed = true

pub live is_blowing = @is_allowed and not @holds.is_empty()
pub live is_latched = @holds.has(:latch)

pub fn is_held_by(by: Hold) -> Bool { @holds.has(by) }

pub fn is_held_by_another_finger(id: Int) -> Bool {
  @holds.any(by => by is :finger(other) and other != id)
}

pub fn hold(by: Hold) { _ = @holds.add(by) }

pub fn let_go(by: Hold) { _ = @holds.swap_remove(by) }

pub fn toggle_latch() {
  if @is_latched { let_go(:latch) } else if @is_allowed { hold(:latch) }
}

pub fn start_over(may_blow: Bool) {
  @is_allowed = may_blow
  let_go(:latch)
}

// A key or a button that's let go in another window is never reported.
task let_go_on_blur {
  loop {
    await Window.wait_for(["blur"])
    @holds.retain(by => by == :latch)
  }
}
