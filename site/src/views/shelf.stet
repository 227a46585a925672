// Her ferns, and the name of the one that's open.
import browser
import icons { Icon }
import ../keeping
import ../paint/blowers { paint_fern }
import ../paint/brush { prepare }
import ../rules/shape { Stem, plant_of }
import ../rules/shelf { room }
import ../saving
import ../scene/geometry { Bounds, Camera }
import ../scene/pose
import ../show

// Enter leaves the field, so that Space blows again, and a phone puts its keyboard away.
pub view Nameplate() {
  <input
    aria-label="Name"
    placeholder="Name your fern"
    autocomplete="off"
    value={keeping.name}
    on.keydown.enter.prevent={Window.focus_match(".shelf [aria-current=true]", 0)}
    on.input={keeping.keep(new_name: value)}
  />
}

pub view Shelf() {
  waiting = saving.shelf.ferns.size - room

  <ul class="shelf" aria-label="Shelf">
    for id in saving.shelf.shown() {
      kept = saving.shelf.ferns[id].keepsake
      <li>
        <button aria-current={id == keeping.open_id} on.click={show.open_fern(id)}>
          <Picture key={kept.stems} stems={kept.stems}/>
          <span>
            if kept.name.is_blank() { "No name" } else { {kept.name} }
          </span>
        </button>
      </li>
    }
  </ul>
  <div class="row">
    <button on.click={show.start_new_fern()}><Icon name={icons.sprout}/>"New fern"</button>
    <button on.click={show.throw_fern_away()}><Icon name={icons.trash_2}/>"Throw away"</button>
  </div>
  if waiting > 0 {
    <p class="notice">
      "{waiting.with_noun("more fern is", "more ferns are")} waiting for room on the shelf."
    </p>
  }
  if saving.has_unsaved { <p class="notice">{keeping.unsaved_notice}</p> }
  for id, text in saving.shelf.damaged key id {
    <div class="notice">
      <p>{keeping.damage_notice(text)}</p>
      <button class="small" on.click={_ = await keeping.throw_away(id, "the damaged fern")}>
        "Clear it away"
      </button>
    </div>
  }
}

const picture_size = 72.0

view Picture(stems: [Stem]) {
  <canvas aria-hidden="true" on.mount={paint_picture(element, stems)}></canvas>
}

// It's painted fully open, since curled ferns all look much alike.
fn paint_picture(canvas: HTMLCanvasElement, stems: [Stem]) {
  pen = canvas.get_context("2d") else return
  plant = plant_of(stems)
  tubes = pose.open_pose(plant)
  bounds = pose.room_for(tubes, Bounds { left: -3.0, top: 0.0, right: 3.0, bottom: 0.0 })
  prepare(pen, Camera(bounds, picture_size, picture_size))
  paint_fern(pen, plant, tubes)
}
