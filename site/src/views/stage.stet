// The canvas, and the loop that moves the fern and paints it.
import browser
import ../paint/blowers { paint_fern }
import ../paint/brush { Pen }
import ../scene/geometry { Bounds, Camera }
import ../scene/pose
import ../world

// A hidden tab gets no frames, so the fern doesn't try to catch up on a long gap.
const longest_frame = 0.25

// The rock and the child are always in view.
const ground = Bounds { left: -32.0, top: -40.0, right: 32.0, bottom: 19.0 }

live bounds = pose.room_for(world.current.fern.plant, ground)

pub view Stage() {
  <canvas
    id="fern"
    role="img"
    aria-label="A fern made of party blowers"
    on.mount={await animate(element)}
  ></canvas>
}

fn animate(canvas: HTMLCanvasElement) {
  pen = canvas.get_context("2d") else return
  var last_frame = await Window.next_frame()
  loop {
    now = await Window.next_frame()
    world.advance(min((now - last_frame) / 1000.0, longest_frame))
    last_frame = now

    camera = Camera(@bounds, F64(canvas.client_width), F64(canvas.client_height))
    is_calm = Window.matches_media("(prefers-reduced-motion: reduce)")
    fern = world.current.fern
    prepare(pen, camera)
    paint_fern(pen, fern.plant, pose.pose(fern.plant, world.paper.stances(fern, is_calm)))
  }
}

// Wipes a canvas, gives it the screen's own pixels, and sets its pen to the scene's units.
fn prepare(pen: Pen, camera: Camera) {
  ratio = min(window.device_pixel_ratio, 2.0)
  width = (camera.width * ratio).to_int_clamped(1, 8192)
  height = (camera.height * ratio).to_int_clamped(1, 8192)
  canvas = pen.canvas
  if canvas.width != width { canvas.width = width }
  if canvas.height != height { canvas.height = height }

  pen.reset_transform()
  pen.clear_rect(0, 0, width, height)
  pen.translate(camera.root_x * ratio, camera.root_y * ratio)
  pen.scale(camera.zoom * ratio, camera.zoom * ratio)
  pen.line_cap = :round
  pen.line_join = :round
}
