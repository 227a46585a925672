// The canvas, and the loop that moves the fern and paints it.
import browser
import icons { Icon }
import ../hand
import ../paint/blowers { paint_fern }
import ../paint/brush { Pen, prepare }
import ../paint/child { paint_child }
import ../paint/goals { paint_goals, paint_guides }
import ../paint/sketch { paint_bud_aim, paint_empty_buds, paint_outline }
import ../paint/party { paint_party, party_snapshot }
import ../paint/scenery { paint_scenery, paint_stones }
import ../paint/tools { paint_aim, paint_tools }
import ../pointer
import ../scene/geometry { Bounds, Camera }
import ../scene/pose
import ../show
import ../sound
import ../using
import ../workshop
import ../world
import ./program { Applause, Setback }

// A hidden tab gets no frames, so the fern doesn't try to catch up on a long gap.
const longest_frame = 0.25

// The rock and the child are always in view.
pub const ground = Bounds { left: -32.0, top: -40.0, right: 32.0, bottom: 19.0 }

live bounds = pose.room_for(world.fullest_tubes, ground)

var camera = Camera(ground, 1.0, 1.0)

// The scenery has a canvas of its own, so that it's painted only when the camera moves.
pub view Stage() {
  <div class="stage">
    <canvas id="scenery" aria-hidden="true"></canvas>
    <canvas
      id="fern"
      role="img"
      aria-label="A fern made of party blowers"
      class.aiming={hand.chosen is not none}
      on.mount={await animate(element)}
      on.pointerdown={pointer.press_fern(event, @camera)}
      on.pointerup={pointer.lift_from_fern(event, @camera)}
      on.mousedown={if pointer.may_ask { event.prevent_default() }}
      on.touchend={if pointer.may_ask { event.prevent_default() }}
      on.pointermove={pointer.move_over_fern(event, @camera)}
      on.pointerleave={hand.aim_at(:nowhere)}
    ></canvas>
    <button
      class="mute"
      aria-label="Mute"
      aria-pressed={sound.is_muted}
      on.click={sound.toggle_mute()}
    >
      <Icon name={if sound.is_muted { icons.volume_x } else { icons.volume_2 }}/>
    </button>
    <p class="offer" aria-live="polite">
      if using.offer is some(offer) { <span>{offer}</span> }
    </p>
    <div class="verdict" aria-live="polite">
      if show.has_won { <Applause/> } else if show.has_lost { <Setback/> }
    </div>
    <p class="sr-only" role="status">{hand.report}</p>
  </div>
}

fn animate(canvas: HTMLCanvasElement) {
  pen = canvas.get_context("2d") else return
  var last_frame = await Window.next_frame()
  loop {
    aim_camera(canvas)
    paint_frame(pen)
    now = await Window.next_frame()
    show.advance(min((now - last_frame) / 1000.0, longest_frame))
    last_frame = now
  }
}

fn aim_camera(canvas: HTMLCanvasElement) {
  fitted = Camera(@bounds, F64(max(canvas.client_width, 1)), F64(max(canvas.client_height, 1)))
  if fitted == @camera { return }
  @camera = fitted
  pen = document.element("canvas#scenery").get_context("2d") else return
  prepare(pen, fitted)
  paint_scenery(pen, fitted.in_view(), fitted.pixel())
}

fn paint_frame(pen: Pen) {
  fern = world.current.fern
  seconds = if world.is_calm { 0.0 } else { world.paper.seconds }
  prepare(pen, @camera)
  if hand.chosen?.coil() is some(id) {
    tubes = if hand.chosen is some(:outlined(_)) { world.outline_tubes } else { world.tubes }
    paint_aim(pen, tubes[id..fern.plant.coils[id].branch_end])
  }

  if world.is_her_own {
    paint_outline(pen, fern.plant, world.outline_tubes, world.tubes, world.buds)
  }

  if show.has_won and show.seconds_since_win is some(since) {
    paint_party(pen, @camera.in_view(), if world.is_calm { party_snapshot } else { since })
  }

  if show.mode == :tricks { paint_guides(pen, fern.plant, show.goals, world.open_tubes) }
  paint_fern(pen, fern.plant, world.tubes)
  paint_child(pen, world.paper.puff)
  paint_stones(pen)
  paint_goals(pen, fern, show.goals, world.tubes, world.open_tubes, seconds)
  paint_buds(pen)
  paint_tools(pen, fern, world.tubes, seconds, @camera.pixel())
}

fn paint_buds(pen: Pen) {
  if not world.is_her_own { return }
  if hand.chosen is some(:empty_bud(site)) {
    paint_bud_aim(pen, world.buds.first_where(mark => mark.site == site) else panic("no such bud"))
  }

  if hand.held == :craft(:grow) { paint_empty_buds(pen, world.buds, workshop.spring) }
}
