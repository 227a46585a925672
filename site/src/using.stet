// Using what she holds on what's chosen. Pegs and pins are here, and the crafts in workshop.stet.
import widgets/toasts
import ./hand { Held }
import ./keeping
import ./rules/play { Tool }
import ./workshop
import ./world

// What would happen if she used it now.
pub live offer: Text? = offer_now()

fn offer_now() -> Text? {
  choice = try hand.chosen
  if hand.held is :tool(tool) and choice.coil() is some(id) {
    return "{verb(tool, world.current.is_applied(tool, id))} {world.current.fern.plant.name_of(id)}"
  }

  workshop.offer_for(choice)
}

table verb(tool: Tool, is_applied: Bool) -> Str {
  :peg | false => "Pinch"
  :peg | true  => "Release"
  :pin | false => "Prick"
  :pin | true  => "Patch"
}

// Picks that up, and uses it on whatever had the halo. What a pointer chooses depends on what's
// held, so the choice has to be read first.
pub fn use(next: Held) {
  had_halo = copy hand.chosen
  hand.pick_up(next)
  choice = had_halo else return
  match next {
    :tool(tool) => if choice.coil() is some(id) { use_tool(tool, id) }
    :craft(craft) => workshop.use_craft(craft, choice.site(world.current.fern.plant))
  }
}

pub fn use_tool(tool: Tool, id: Int) {
  outcome = world.apply(tool, id)
  if outcome is not :still_covered | :none_left { keeping.keep() }
  name = world.current.fern.plant.name_of(id)
  units = world.current.fern.branch_air(id).with_noun("unit", "units")
  match outcome {
    :pinched => hand.announce("Pinched {name}, with {units} of air.")
    :released => hand.announce("Released {name}.")
    :pricked => hand.announce("Pricked {name}.")
    :patched => hand.announce("Patched {name}.")
    :still_covered => toasts.show("That coil is still wound up inside its stem.")
    :none_left => toasts.show("You have no {tool.name} to spare.")
  }
}
