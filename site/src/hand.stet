// What she holds, where she aims it, and what that chooses.
import ./rules/building { Craft }
import ./rules/plant { Plant }
import ./rules/play { Tool }
import ./rules/shape { Site, coil_at, site_of }
import ./scene/geometry { Spot }
import ./scene/outline { bud_near, next_site }
import ./scene/picking { can_choose, coil_near, next_coil, part_near }
import ./world

// A pointer's aim is kept as a place and not as a coil, since the fern moves under it. In her own
// fern the keys choose a site, since building changes the coils' numbers.
pub type Aim =
  | nowhere
  | pointer(spot: Spot, reach: F64, pixel: F64)
  | keys(coil: Int)
  | keys_on_outline(Site)

pub type Held = tool(Tool) | craft(Craft)

// What has the halo. Only her own fern has an outline, where a part that's wound up can be chosen.
pub type Choice = drawn(coil: Int) | outlined(coil: Int) | empty_bud(Site)

pub fn Choice.coil(self) -> Int? {
  match self {
    :drawn(coil) | :outlined(coil) => coil
    :empty_bud(_) => none
  }
}

// This is only for her own fern.
pub fn Choice.site(self, plant: Plant) -> Site {
  match self {
    :drawn(coil) | :outlined(coil) => site_of(plant, coil)
    :empty_bud(site) => site
  }
}

pub var held = Held.tool(:peg)
var aim = Aim.nowhere

// What the last use of a tool did, for screen readers.
pub var report = ""

pub live chosen: Choice? = choice_now()

fn choice_now() -> Choice? {
  fern = world.current.fern
  match (@aim, @held) {
    (:nowhere, _) => none
    (:keys(coil), _) => if can_choose(fern, coil) { :drawn(coil) } else { none }
    (:keys_on_outline(site), _) => if world.sites.has(site) { choice_at(site) } else { none }
    (:pointer(spot, reach, pixel), :tool(_)) =>
      :drawn(try coil_near(fern, world.tubes, spot, reach, pixel))
    (:pointer(spot, reach, _), :craft(:grow)) => choice_at(try bud_near(world.buds, spot, reach))
    (:pointer(spot, reach, pixel), :craft(_)) =>
      :outlined(try part_near(fern, world.tubes, world.outline_tubes, spot, reach, pixel))
  }
}

fn choice_at(site: Site) -> Choice {
  coil = coil_at(world.current.fern.plant, site) else return :empty_bud(site)
  :outlined(coil)
}

pub fn pick_up(next: Held) { @held = next }

pub fn announce(news: Str) { @report = news }

pub fn aim_at(next: Aim) { @aim = next }

pub fn step_aim(is_forward: Bool) {
  fern = world.current.fern
  if world.is_her_own {
    @aim = :keys_on_outline(next_site(world.sites, @chosen?.site(fern.plant), is_forward))
  } else if next_coil(fern, @chosen?.coil(), is_forward) is some(id) {
    @aim = :keys(id)
  }
}
