// Building a fern: the color and the size that are picked, and what each craft does.
import widgets/toasts
import ./hand { Craft }
import ./rules/building { Rebuilt }
import ./rules/plant { Spring }
import ./rules/shape { Frond, FrondSize, Site, coil_at }
import ./world

pub var spring = Spring.yellow
pub var size = FrondSize.medium

// What the craft that's in hand would do if it were used now.
pub live offer: Text? = offer_now()

fn offer_now() -> Text? {
  site = try hand.site
  if hand.target is some(id) { return world.current.fern.plant.name_of(id) }
  bud = try site.bud
  "Grow a {@size.name} {@spring.name} frond on bud {bud + 1}"
}

pub fn pick_spring(chosen: Spring) { @spring = chosen }

pub fn pick_size(chosen: FrondSize) {
  @size = chosen
  hand.pick_up(:craft(:grow))
}

pub fn grow_stem() {
  grown = building.grow_stem(world.current.fern, @spring) catch refusal {
    return toasts.show(refusal.reason)
  }

  finish(grown, "Grew {grown.fern.plant.name_of(grown.at)}.")
}

pub fn use_on_site(craft: Craft) {
  hand.pick_up(:craft(craft))
  site = hand.site else return
  match craft {
    :grow => grow_frond(site)
  }
}

fn grow_frond(site: Site) {
  bud = site.bud else return toasts.show("A frond needs a bud to grow on.")
  fern = world.current.fern
  stem = coil_at(fern.plant, Site { place: site.place }) else return
  grown = building.grow_frond(fern, stem, Frond {
    bud,
    size: @size,
    spring: @spring,
  }) catch refusal {
    return toasts.show(refusal.reason)
  }

  finish(grown, "Grew {grown.fern.plant.name_of(grown.at)}.")
}

fn finish(rebuilt: Rebuilt, report: Str) {
  world.rebuild(rebuilt)
  hand.announce(report)
}
