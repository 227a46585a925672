// Building a fern: the color and the size that are picked, and what each craft does.
import widgets/dialog
import widgets/toasts
import ./hand { Choice }
import ./keeping
import ./rules/building { Craft, Rebuilt }
import ./rules/fern { LeftOut }
import ./rules/history { Step }
import ./rules/plant { Plant, Spring }
import ./rules/shape { Frond, FrondSize, Site, coil_at, name_at }
import ./world

const nothing_there = "Nothing grows on that bud yet."

pub var spring = Spring.yellow
pub var size = FrondSize.medium

// What the craft that's in hand would do there, or else just what's chosen.
pub fn offer_for(choice: Choice) -> Text {
  plant = world.current.fern.plant
  name = name_at(plant, choice.site(plant))
  match (hand.held, choice) {
    (:craft(:grow), :empty_bud(_)) => "Grow a {@size.name} {@spring.name} frond on {name}"
    (:craft(:paint), :outlined(_)) => "Paint {name} {@spring.name}"
    (:craft(:snip), :outlined(_)) => "Snip {name}"
    else => "Chosen: {name}"
  }
}

pub fn pick_spring(chosen: Spring) {
  @spring = chosen
  if hand.held != :craft(:grow) { hand.pick_up(:craft(:paint)) }
}

pub fn pick_size(chosen: FrondSize) {
  @size = chosen
  hand.pick_up(:craft(:grow))
}

pub fn pick_next_size() {
  pick_size(FrondSize.all[(Int(@size) + 1) % FrondSize.all.size])
}

pub fn grow_stem() {
  grown = building.grow_stem(world.current.fern, @spring) catch refusal {
    return toasts.show(refusal.reason)
  }

  finish(grown, "Grew {grown.fern.plant.name_of(grown.at)}.")
}

pub fn use_craft(craft: Craft, site: Site) {
  match craft {
    :grow => grow_frond(site)
    :paint => paint(site)
    :snip => snip(site)
  }
}

fn grow_frond(site: Site) {
  bud = site.bud else return toasts.show("A frond needs a bud to grow on.")
  fern = world.current.fern
  stem = coil_at(fern.plant, Site { place: site.place }) else return
  grown = building.grow_frond(fern, stem, Frond {
    bud,
    size: @size,
    spring: @spring,
  }) catch refusal {
    return toasts.show(refusal.reason)
  }

  finish(grown, "Grew {grown.fern.plant.name_of(grown.at)}.")
}

fn paint(site: Site) {
  fern = world.current.fern
  id = coil_at(fern.plant, site) else return toasts.show(nothing_there)
  finish(building.paint(fern, id, @spring), "Painted {fern.plant.name_of(id)} {@spring.name}.")
}

action snip(site: Site) {
  skip if running

  (fern_id, plant) = (copy keeping.open_id, copy world.current.fern.plant)
  id = coil_at(plant, site) else return toasts.show(nothing_there)
  _ = building.snip(world.current.fern, id) catch refusal { return toasts.show(refusal.reason) }
  fronds = if site.bud is none { plant.sides_of(id).size } else { 0 }
  if fronds > 0 {
    is_sure = await dialog.confirm(
      "Snip off the {plant.name_of(id)}?",
      detail: "It has {fronds.with_noun("frond", "fronds")}, which will go too.",
      accept: "Snip it",
      decline: "Keep it",
      is_destructive: true,
    )

    if not is_sure { return }
    if keeping.open_id != fern_id or world.current.fern.plant != plant {
      return toasts.show("Another tab has changed this fern, so nothing was snipped.")
    }
  }

  // The air has gone on moving while she thought about it.
  rest = building.snip(world.current.fern, id) catch refusal { return toasts.show(refusal.reason) }
  finish(rest, "Snipped off {plant.name_of(id)}.")
}

pub fn undo() {
  step = copy world.history.steps.last() else return
  before = copy world.current.fern.plant
  left_out = world.undo() catch refusal {
    return toasts.show("Can't undo {deed(step, before, before)} yet. {refusal.reason}")
  }

  keeping.keep()
  left = world.history.steps.size.with_noun("step", "steps")

  // The count keeps two reports in a row from being the same, which a screen reader would skip.
  hand.announce("Took back {deed(step, before, world.current.fern.plant)}. {left} left.")
  explain(left_out)
}

fn explain(left_out: LeftOut) {
  LeftOut { air, pins, is_behind_peg } = left_out
  if is_behind_peg and air > 0 {
    toasts.show("It came back empty, since a peg is keeping its stem's air.")
  }

  if pins > 0 {
    why = if is_behind_peg { "a peg kept it out" } else { "you had no more to spare" }
    toasts.show("It came back without {pins.with_noun("pin", "pins")}, since {why}.")
  }
}

// What she did in that step, given the plant before and after it's undone.
fn deed(step: Step, before: Plant, after: Plant) -> Text {
  match step {
    :grow(at) => "growing {before.name_of(at)}"
    :paint(at, _) => "painting {after.name_of(at)} {before.coils[at].spring.name}"
    :snip(cutting) => "snipping off {after.name_of(cutting.at)}"
  }
}

fn finish(rebuilt: Rebuilt, report: Str) {
  world.rebuild(rebuilt)
  keeping.keep()
  hand.announce(report)
}
