import ../rules/garden
import ../rules/samples { largest_shape, small_plant, stem, weak_frond }
import ../rules/shape { plant_of }
import ../rules/tricks { Trick }
import ./geometry { Bounds, Camera }
import ./motion { Motion }
import ./pose { open_pose, room_for }

test "a peg's tag reads the units in its whole branch" {
  var fern = Fern(small_plant())
  for _ in 0..19 { _ = fern.blow() }
  tubes = open_pose(fern.plant)
  expect [stem, weak_frond].map(id => tag_of(fern, tubes, id, 0.1).text) == ["19", "9"]
}

// The three species, and the largest fern that she can build. They're restored and not blown into,
// which would be slow for so many inputs.
fn big_open_fern(which: Int) -> Fern {
  plant = if which < 3 { garden.grow(which) } else { plant_of(largest_shape()) }
  air = plant.coils.map(coil => Int(coil.length))
  Fern.restored(plant, air, [], []) else panic("a full fern keeps the rules")
}

test "on a phone, eight tags are all in view and none hides another, however they're bunched" (
  which: u8,
  start: u8,
  steps: [u8; 8],
  is_upright: Bool,
) {
  var fern = big_open_fern(which % 4)
  tubes = open_pose(fern.plant)
  handles = List.filled_by(tubes.size, id => Int(id)).filter(id => not fern.plant.is_leaflet(id))
  for step in steps { fern.pinch(handles[(Int(start) + step % 12) % handles.size]) }

  room = room_for(tubes, Bounds { left: -32.0, top: -40.0, right: 32.0, bottom: 19.0 })
  camera = if is_upright { Camera(room, 390.0, 368.0) } else { Camera(room, 480.0, 380.0) }
  boxes = tags_on(fern, tubes, camera.pixel()).map(tag => {
    (x, y) =
      (camera.root_x + tag.center.x * camera.zoom, camera.root_y + tag.center.y * camera.zoom)
    Bounds {
      left: x - tag.width() / 2.0,
      top: y - 10.0,
      right: x + tag.width() / 2.0,
      bottom: y + 10.0,
    }
  })

  expect boxes.size == fern.pegs.size
  for i, a in boxes {
    expect a.left >= 0.0 and a.right <= camera.width and a.top >= 0.0 and a.bottom <= camera.height
    for b in boxes[..i] {
      expect a.right < b.left or b.right < a.left or a.bottom < b.top or b.bottom < a.top
    }
  }
}

test "a sleeper's zzz stays by its frond, however far the stem has unrolled" {
  trick = each(Trick.all)
  var fern = Fern(trick.start().fern.plant)
  loop {
    tubes = pose.pose(fern.plant, Motion(fern).stances(fern, true))
    for goal in trick.goals(fern) {
      if goal.wish != :asleep { continue }
      expect snore_spot(fern, tubes, goal.coil).distance_to(tubes[goal.coil].foot) < 8.0
    }

    if fern.blow() is none { break }
  }
}
