// The words beside the stage, and the buttons that change what's on it.
import icons { Icon }
import widgets/tabs
import ../hand { Held }
import ../rules/garden { species_of }
import ../rules/tricks { Trick, hint_of, riddle_of }
import ../show { Mode }
import ../world
import ./bench { Bench }
import ./shelf { Nameplate, Shelf }

pub view Program() {
  <section>
    <tabs.Tabs
      id="modes"
      aria-label="Ways to play"
      items={Mode.all}
      selected={show.mode}
      on.select={show.switch_to(value)}
    >
      view label(mode) { {mode.label} }
    </tabs.Tabs>
    <tabs.Panel id="modes">
      match show.mode {
        :garden => <GardenNotes/>
        :tricks => <TrickNotes/>
        :own => <OwnNotes/>
      }
    </tabs.Panel>
  </section>
}

view GardenNotes() {
  species = species_of(show.fern_number)

  <div class="notes">
    <h2>{species.label}</h2>
    <p>{species.habit}</p>
    <p class="lead">
      "Blow to unroll it, and let go to snap it back. Pick any frond to pinch it with a peg or prick it with a pin."
    </p>
    <div class="row">
      <button on.click={show.grow_another()}><Icon name={icons.sprout}/>"Grow another"</button>
      <StartOver/>
    </div>
  </div>
}

view TrickNotes() {
  <div class="notes">
    <TrickPicker/>
    <h2>{show.trick.title}</h2>
    <p class="lead">{riddle_of(show.trick)}</p>
    <ul class="goals">
      for goal in show.goals key goal.coil {
        <li class.met={goal.is_met}>
          <Icon name={if goal.is_met { icons.circle_check } else { icons.circle_dashed }}/>
          <span class="wish">"{world.current.fern.plant.name_of(goal.coil)} {goal.wish.name}"</span>
          <span class="sr-only">
            if goal.is_met { "yes" } else { "not yet" }
          </span>
        </li>
      }
    </ul>
    <Hint key={show.trick}/>
  </div>
}

table advice_for(held: Held) -> Str {
  :craft(:grow)  => "Pick a color and a size, and then a bud to grow a frond on."
  :craft(:paint) => "Pick a color, and then a stem or a frond. Its spring changes with its color."
  :craft(:snip)  => "Pick a frond or a stem to snip it off. Its air goes with it, and its pins come back."
  :tool(_)       => "Blow to unroll your fern. Then pick a frond to pinch it or prick it."
}

view OwnNotes() {
  <div class="notes">
    <Bench/>
    <p>{advice_for(hand.held)}</p>
    <div class="naming"><Nameplate/><StartOver/></div>
    <Shelf/>
  </div>
}

view Hint() {
  var is_shown = false

  <div class="row">
    <button aria-expanded={@is_shown} on.click={@is_shown = not @is_shown}>
      <Icon name={icons.lightbulb}/>"Hint"
    </button>
    <StartOver/>
  </div>
  if @is_shown { <p class="hint">{hint_of(show.trick)}</p> }
}

view TrickPicker() {
  <div class="picker" role="group" aria-label="Choose a trick">
    for i, trick in Trick.all key i {
      is_done = show.done.has(trick)
      <button
        class.done={is_done}
        aria-label={if is_done { "Trick {i + 1}, done" } else { "Trick {i + 1}" }}
        aria-pressed={trick == show.trick}
        on.click={show.choose(trick)}
      >
        "{i + 1}"
      </button>
    }
  </div>
}

view StartOver() {
  <button on.click={show.start_over()}><Icon name={icons.rotate_ccw}/>"Start over"</button>
}

pub view Applause() {
  <div class="applause">
    if show.done.size == Trick.all.size {
      <strong>"Ta-da! That's every trick."</strong>
      <button on.click={show.switch_to(:garden)}>"Back to the garden"</button>
    } else {
      <strong>"Ta-da!"</strong>
      <button on.click={show.choose(show.trick.next(show.done))}>"Next trick"</button>
    }
  </div>
}

pub view Setback() {
  <div class="setback">
    "Too much air has gone to win this one."
    <button on.click={show.start_over()}>"Try again"</button>
  </div>
}
