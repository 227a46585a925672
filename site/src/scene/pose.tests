import ../rules/plant { Form, Sprout }

// A straight stem, and a straight frond that leaves it at a right angle.
fn signpost() -> Plant {
  frond = Sprout { opening: 6, length: 5, spring: :green, form: Form { lean: pi / 2.0, bend: 0.0 } }
  Plant([
    Sprout { length: 20, spring: :blue, form: Form { bend: 0.0, stalk: 3.0 }, sides: [frond] },
  ])
}

fn posed(stem: F64, frond: F64) -> List<Tube> {
  pose(signpost(), [Stance { unrolled: stem }, Stance { unrolled: frond }])
}

fn length_of(points: [Spot]) -> F64 {
  var total = 0.0
  for i in 1..points.size { total += points[i].distance_to(points[i - 1]) }
  total
}

test "each unit of air moves a tip one unit" {
  tubes = posed(10.0, 4.0)
  expect tubes[0].tip().distance_to(Spot { x: 0.0, y: -13.0 }) < 0.001
  expect tubes[1].tip().distance_to(Spot { x: 5.0, y: -9.25 }) < 0.001
}

test "the roll starts at the tip, and holds the paper that isn't open" {
  unrolled = each(0.0, 5.0, 15.0, 20.0)
  stem = posed(unrolled, 0.0)[0]
  expect stem.spiral()[0].distance_to(stem.tip()) < 0.001
  expect length_of(stem.spiral()).is_near(20.0 - unrolled, 0.2)
}

test "a side coil is a bud until its parent has unrolled past it" {
  expect posed(6.0, 0.0)[1].emerged < 1.0
  expect posed(7.0, 0.0)[1].emerged == 1.0
}

test "there's room for the open plant" {
  bounds = room_for(open_pose(signpost()), Bounds { left: -9.0, top: 0.0, right: 0.0, bottom: 2.0 })
  expect bounds == Bounds { left: -9.0, top: -28.0, right: 11.0, bottom: 2.0 }
}
