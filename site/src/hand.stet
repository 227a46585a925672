// The tool that someone holds, and the coil that they're aiming it at.
import widgets/toasts
import ./keeping
import ./rules/play { Tool }
import ./rules/shape { Site, coil_at, site_of }
import ./scene/geometry { Spot }
import ./scene/outline { bud_near, next_site }
import ./scene/picking { can_choose, coil_near, next_coil, part_near }
import ./world

// A pointer's aim is kept as a place and not as a coil, since the fern moves under it. In her own
// fern the keys choose a site, since building changes the coils' numbers.
pub type Aim =
  | nowhere
  | pointer(spot: Spot, reach: F64, pixel: F64)
  | keys(coil: Int)
  | keys_on_outline(Site)

// These change a fern's shape, so they're only for a child's own.
pub table Craft | label: Str {
  grow          | "Grow"
  paint         | "Paint"
  snip          | "Snip"
}

pub type Held = tool(Tool) | craft(Craft)

// What a pointer aims at depends on this. So a key that changes it has to read the aim first.
pub var held = Held.tool(:peg)
var aim = Aim.nowhere

// What the last use of a tool did, for screen readers.
pub var report = ""

// The stem or the bud that's aimed at in her own fern, which may still be wound up.
pub live site: Site? = aimed_site()
pub live target: Int? = aimed_coil()

// What the tool would do if it were used now.
pub live offer: Text? = tool_offer()

fn aimed_site() -> Site? {
  if not world.is_her_own { return none }
  match (@aim, @held) {
    (:keys_on_outline(site), _) => world.sites.first_where(it => it == site)
    (:pointer(spot, reach, _), :craft(:grow)) => bud_near(world.buds, spot, reach)
    (:pointer(spot, reach, pixel), :craft(_)) => {
      fern = world.current.fern
      site_of(fern.plant, try part_near(fern, world.tubes, world.outline_tubes, spot, reach, pixel))
    }
    else => none
  }
}

fn aimed_coil() -> Int? {
  fern = world.current.fern
  if @site is some(site) { return coil_at(fern.plant, site) }
  if @held is :craft(_) { return none }
  match @aim {
    :nowhere | :keys_on_outline(_) => none
    :pointer(spot, reach, pixel) => coil_near(fern, world.tubes, spot, reach, pixel)
    :keys(coil) => if can_choose(fern, coil) { coil } else { none }
  }
}

fn tool_offer() -> Text? {
  :tool(tool) = @held else return none
  id = try @target
  "{verb(tool, world.current.is_applied(tool, id))} {world.current.fern.plant.name_of(id)}"
}

table verb(tool: Tool, is_applied: Bool) -> Str {
  :peg | false => "Pinch"
  :peg | true  => "Release"
  :pin | false => "Prick"
  :pin | true  => "Patch"
}

pub fn pick_up(chosen: Held) { @held = chosen }

pub fn announce(news: Str) { @report = news }

pub fn aim_at(next: Aim) { @aim = next }

// The part of her own fern that has the halo, whatever is held.
pub fn chosen_site() -> Site? {
  @site else @target.map(id => site_of(world.current.fern.plant, id))
}

pub fn step_aim(is_forward: Bool) {
  if world.is_her_own {
    @aim = :keys_on_outline(next_site(world.sites, chosen_site(), is_forward))
  } else if next_coil(world.current.fern, @target, is_forward) is some(id) {
    @aim = :keys(id)
  }
}

pub fn use_on_target(chosen: Tool) {
  aimed = copy @target
  @held = :tool(chosen)
  if aimed is some(id) { use_on(chosen, id) }
}

pub fn use_on(chosen: Tool, id: Int) {
  outcome = world.apply(chosen, id)
  if outcome is not :still_covered | :none_left { keeping.keep() }
  name = world.current.fern.plant.name_of(id)
  units = world.current.fern.branch_air(id).with_noun("unit", "units")
  match outcome {
    :pinched => @report = "Pinched {name}, with {units} of air."
    :released => @report = "Released {name}."
    :pricked => @report = "Pricked {name}."
    :patched => @report = "Patched {name}."
    :still_covered => toasts.show("That coil is still wound up inside its stem.")
    :none_left => toasts.show("You have no {chosen.name} to spare.")
  }
}
