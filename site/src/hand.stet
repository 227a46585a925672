// The tool that someone holds, and the coil that they're aiming it at.
import widgets/toasts
import ./rules/play { Tool }
import ./scene/geometry { Spot }
import ./scene/picking { can_choose, coil_near, next_coil }
import ./world

// A pointer's aim is kept as a place and not as a coil, since the fern moves under it.
pub type Aim = nowhere | pointer(spot: Spot, reach: F64, pixel: F64) | keys(coil: Int)

pub var tool = Tool.peg
var aim = Aim.nowhere

// What the last use of a tool did, for screen readers.
pub var report = ""

pub live target: Int? = match @aim {
  :nowhere => none
  :pointer(spot, reach, pixel) => coil_near(world.current.fern, world.tubes, spot, reach, pixel)
  :keys(coil) => if can_choose(world.current.fern, coil) { coil } else { none }
}

// What the tool would do if it were used now.
pub live offer: Text? = @target.map(id => {
  "{verb(@tool, world.current.is_applied(@tool, id))} {world.current.fern.plant.name_of(id)}"
})

table verb(held: Tool, is_applied: Bool) -> Str {
  :peg | false => "Pinch"
  :peg | true  => "Release"
  :pin | false => "Prick"
  :pin | true  => "Patch"
}

pub fn pick_up(chosen: Tool) { @tool = chosen }

pub fn aim_at(next: Aim) { @aim = next }

pub fn step_aim(is_forward: Bool) {
  if next_coil(world.current.fern, @target, is_forward) is some(id) { @aim = :keys(id) }
}

pub fn use_on_target(chosen: Tool) {
  @tool = chosen
  if @target is some(id) { use_on(chosen, id) }
}

pub fn use_on(chosen: Tool, id: Int) {
  outcome = world.apply(chosen, id)
  name = world.current.fern.plant.name_of(id)
  units = world.current.fern.branch_air(id).with_noun("unit", "units")
  match outcome {
    :pinched => @report = "Pinched {name}, with {units} of air."
    :released => @report = "Released {name}."
    :pricked => @report = "Pricked {name}."
    :patched => @report = "Patched {name}."
    :still_covered => toasts.show("That coil is still wound up inside its stem.")
    :none_left => toasts.show("You have no {chosen.name} to spare.")
  }
}
