// The canvas, and the loop that moves the fern and paints it.
import browser
import ../paint/blowers { paint_fern }
import ../paint/brush { Pen, prepare }
import ../paint/child { paint_child }
import ../paint/scenery { paint_scenery, paint_stones }
import ../scene/geometry { Bounds, Camera }
import ../scene/pose
import ../world

// A hidden tab gets no frames, so the fern doesn't try to catch up on a long gap.
const longest_frame = 0.25

// The rock and the child are always in view.
const ground = Bounds { left: -32.0, top: -40.0, right: 32.0, bottom: 19.0 }

live bounds = pose.room_for(world.current.fern.plant, ground)

var camera = Camera(ground, 1.0, 1.0)

// The scenery has a canvas of its own, so that it's painted only when the camera moves.
pub view Stage() {
  <div class="stage">
    <canvas id="scenery" aria-hidden="true"></canvas>
    <canvas
      id="fern"
      role="img"
      aria-label="A fern made of party blowers"
      on.mount={await animate(element)}
    ></canvas>
  </div>
}

fn animate(canvas: HTMLCanvasElement) {
  pen = canvas.get_context("2d") else return
  var last_frame = await Window.next_frame()
  loop {
    aim_camera(canvas)
    paint_frame(pen)
    now = await Window.next_frame()
    world.advance(min((now - last_frame) / 1000.0, longest_frame))
    last_frame = now
  }
}

fn aim_camera(canvas: HTMLCanvasElement) {
  fitted = Camera(@bounds, F64(max(canvas.client_width, 1)), F64(max(canvas.client_height, 1)))
  if fitted == @camera { return }
  @camera = fitted
  pen = document.element("canvas#scenery").get_context("2d") else return
  prepare(pen, fitted)
  paint_scenery(pen, fitted.in_view())
}

fn paint_frame(pen: Pen) {
  is_calm = Window.matches_media("(prefers-reduced-motion: reduce)")
  fern = world.current.fern
  prepare(pen, @camera)
  paint_fern(pen, fern.plant, pose.pose(fern.plant, world.paper.stances(fern, is_calm)))
  paint_child(pen, world.paper.puff)
  paint_stones(pen)
}
