// Building a fern: the color and the size that are picked, and what each craft does.
import widgets/dialog
import widgets/toasts
import ./hand { Craft }
import ./keeping
import ./rules/building { Rebuilt }
import ./rules/plant { Spring }
import ./rules/shape { Frond, FrondSize, Site, coil_at, name_at }
import ./world

const nothing_there = "Nothing grows on that bud yet."

pub var spring = Spring.yellow
pub var size = FrondSize.medium

// What the craft that's in hand would do if it were used now.
pub live offer: Text? = offer_now()

fn offer_now() -> Text? {
  site = try hand.site
  name = name_at(world.current.fern.plant, site)
  match (hand.held, hand.target is not none) {
    (:craft(:grow), false) => "Grow a {@size.name} {@spring.name} frond on {name}"
    (:craft(:paint), true) => "Paint {name} {@spring.name}"
    (:craft(:snip), true) => "Snip {name}"
    else => "Chosen: {name}"
  }
}

pub fn pick_spring(chosen: Spring) {
  @spring = chosen
  if hand.held != :craft(:grow) { hand.pick_up(:craft(:paint)) }
}

pub fn pick_size(chosen: FrondSize) {
  @size = chosen
  hand.pick_up(:craft(:grow))
}

pub fn pick_next_size() {
  pick_size(FrondSize.all[(Int(@size) + 1) % FrondSize.all.size])
}

pub fn grow_stem() {
  grown = building.grow_stem(world.current.fern, @spring) catch refusal {
    return toasts.show(refusal.reason)
  }

  finish(grown, "Grew {grown.fern.plant.name_of(grown.at)}.")
}

pub fn use_on_site(craft: Craft) {
  hand.pick_up(:craft(craft))
  site = hand.site else return
  match craft {
    :grow => grow_frond(site)
    :paint => paint(site)
    :snip => snip(site)
  }
}

fn grow_frond(site: Site) {
  bud = site.bud else return toasts.show("A frond needs a bud to grow on.")
  fern = world.current.fern
  stem = coil_at(fern.plant, Site { place: site.place }) else return
  grown = building.grow_frond(fern, stem, Frond {
    bud,
    size: @size,
    spring: @spring,
  }) catch refusal {
    return toasts.show(refusal.reason)
  }

  finish(grown, "Grew {grown.fern.plant.name_of(grown.at)}.")
}

fn paint(site: Site) {
  fern = world.current.fern
  id = coil_at(fern.plant, site) else return toasts.show(nothing_there)
  finish(building.paint(fern, id, @spring), "Painted {fern.plant.name_of(id)} {@spring.name}.")
}

action snip(site: Site) {
  skip if running

  (fern_id, plant) = (copy keeping.open_id, copy world.current.fern.plant)
  id = coil_at(plant, site) else return toasts.show(nothing_there)
  _ = building.snip(world.current.fern, id) catch refusal { return toasts.show(refusal.reason) }
  fronds = if site.bud is none { plant.sides_of(id).size } else { 0 }
  if fronds > 0 {
    is_sure = await dialog.confirm(
      "Snip off the {plant.name_of(id)}?",
      detail: "It has {fronds.with_noun("frond", "fronds")}, which will go too.",
      accept: "Snip it",
      decline: "Keep it",
      is_destructive: true,
    )

    if not is_sure { return }
    if keeping.open_id != fern_id or world.current.fern.plant != plant {
      return toasts.show("Another tab has changed this fern, so nothing was snipped.")
    }
  }

  // The air has gone on moving while she thought about it.
  rest = building.snip(world.current.fern, id) catch refusal { return toasts.show(refusal.reason) }
  finish(rest, "Snipped off {plant.name_of(id)}.")
}

fn finish(rebuilt: Rebuilt, report: Str) {
  world.rebuild(rebuilt)
  keeping.keep()
  hand.announce(report)
}
