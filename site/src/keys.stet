// The keyboard.
import widgets/shortcuts { Command }
import ./breath
import ./hand
import ./rules/building { Craft }
import ./rules/plant { Spring }
import ./sound
import ./using
import ./workshop
import ./world

pub type Shortcut =
  | next_coil
  | previous_coil
  | peg
  | pin
  | drop_aim
  | keep_blowing
  | mute
  | help
  | craft(Craft)
  | grow_stem
  | undo
  | spring(Spring)
  | next_size

// Left and Right belong to the tabs.
pub const commands: List<Command<Shortcut>> = [
  Command { id: :next_coil, label: "Choose the next coil", keys: "up" },
  Command { id: :previous_coil, label: "Choose the coil before", keys: "down" },
  Command { id: :peg, label: "Pinch it, or release it", keys: "p" },
  Command { id: :pin, label: "Make a hole in it, or patch it", keys: "h" },
  Command { id: :drop_aim, label: "Choose none", keys: "escape" },
  Command { id: :keep_blowing, label: "Keep blowing, or stop", keys: "k" },
  Command { id: :mute, label: "Mute the toots, or bring them back", keys: "m" },
  Command { id: :help, label: "Show this help", keys: "?" },
]

// These work only in her own ferns.
pub const building_commands: List<Command<Shortcut>> = [
  Command { id: :craft(:grow), label: "Grow a frond on the chosen bud", keys: "g" },
  Command { id: :craft(:paint), label: "Color the chosen stem or frond", keys: "c" },
  Command { id: :craft(:snip), label: "Snip it off", keys: "x" },
  Command { id: :undo, label: "Undo the last grow, color or snip", keys: "z" },
  Command { id: :undo, label: "Undo it this way too", keys: "mod+z" },
  Command { id: :grow_stem, label: "Grow a new stem", keys: "n" },
  Command { id: :next_size, label: "Pick the next size of frond", keys: "s" },
  Command { id: :spring(:yellow), label: "Pick yellow", keys: "1" },
  Command { id: :spring(:green), label: "Pick green", keys: "2" },
  Command { id: :spring(:blue), label: "Pick blue", keys: "3" },
  Command { id: :spring(:violet), label: "Pick violet", keys: "4" },
  Command { id: :spring(:pink), label: "Pick pink", keys: "5" },
]

live working = if world.is_her_own { commands + building_commands } else { commands }

var listener = shortcuts.Listener()

pub var is_help_open = false

pub fn show_help(is_open: Bool) { @is_help_open = is_open }

// Space blows wherever the focus is, except in a fern's name. So it mustn't also press a button or
// scroll the page.
pub fn press(event: KeyEvent) {
  if event.in_text_field {
    press_elsewhere(event)
  } else if event.key == " " {
    event.prevent_default()
    breath.hold(:key(event.key))
  } else if @listener.press(event, @working) is some(shortcut) {
    // Held down, most other keys would flicker, and Z would undo more than she could get back.
    if not event.repeat or shortcut is :next_coil | :previous_coil { run(shortcut) }
  }
}

// A dialog or a field keeps its keys, so one that's entered in mid-breath has to stop that key's
// repeats.
pub fn press_elsewhere(event: KeyEvent) {
  if breath.is_held_by(:key(event.key)) { event.prevent_default() }
}

pub fn lift(event: KeyEvent) {
  if event.key == " " and breath.is_held_by(:key(event.key)) { event.prevent_default() }
  breath.let_go(:key(event.key))
}

fn run(shortcut: Shortcut) {
  match shortcut {
    :next_coil => hand.step_aim(true)
    :previous_coil => hand.step_aim(false)
    :peg => using.use(:tool(:peg))
    :pin => using.use(:tool(:pin))
    :drop_aim => hand.aim_at(:nowhere)
    :keep_blowing => breath.toggle_latch()
    :mute => sound.toggle_mute()
    :help => show_help(true)
    :craft(craft) => using.use(:craft(craft))
    :grow_stem => workshop.grow_stem()
    :undo => workshop.undo()
    :spring(spring) => workshop.pick_spring(spring)
    :next_size => workshop.pick_next_size()
  }
}
