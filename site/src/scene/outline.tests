import ../rules/building { play_with }
import ../rules/fern { Fern }
import ../rules/samples { largest_shape }
import ../rules/shape { coil_at }
import ./motion { Motion }

test "each stem has six buds a side, and only those with no frond are empty" {
  fronds: List<Frond> = [Frond { bud: 7, size: :small, spring: :pink }]
  buds = Outline(plant_of([Stem { place: :middle, spring: :blue, fronds }])).buds
  expect buds.size == 12 and buds.count(mark => mark.center().x < mark.foot.x) == 6
  expect buds.filter(mark => not mark.is_empty).map(mark => mark.site.bud else -1) == [7]
}

test "a bud is marked where its frond grows, and a click there picks it" {
  plant = plant_of(largest_shape())
  (outline, tubes) = (Outline(plant), open_pose(plant))
  for mark in outline.buds {
    id = coil_at(plant, mark.site) else panic("every bud has a frond")
    expect tubes[id].foot == mark.foot
    expect bud_near(outline.buds, mark.center(), 7.0) == mark.site
  }

  expect bud_near(outline.buds, Spot { x: 0.0, y: 0.0 }, 7.0) is none
}

test "the keys go round every stem and every bud, both ways" {
  sites = Outline(plant_of(largest_shape())).sites()
  is_forward = each(true, false)
  var seen = List<Site>()
  for _ in 0..39 { seen.push(next_site(sites, seen.last(), is_forward)) }
  expect Set.of(seen).size == 39 and next_site(sites, seen.last(), is_forward) == seen[0]
  expect seen[0]
    == if is_forward { Site { place: :middle } } else { Site { place: :right, bud: 11 } }
}

test "the outline and its buds stay on the fern as it sways, however far it's open" {
  var play = play_with(Fern(plant_of(largest_shape())))
  var motion = Motion(play.fern)
  outline = Outline(play.fern.plant)
  for _ in 0..36 {
    play.advance(0.25, true)
    motion.follow(play.fern, 0.25, true)
    (plant, stances) = (play.fern.plant, motion.stances(play.fern, false))
    outlined = pose.swaying_open_pose(plant, stances)
    for id, tube in pose.pose(plant, stances) {
      expect outlined[id].rolled == 0.0
      if tube.unrolled > 0.0 { expect outlined[id].at(tube.unrolled) == tube.tip() }
    }

    for mark in outline.buds_on(plant, outlined) {
      id = coil_at(plant, mark.site) else panic("every bud has a frond")
      expect outlined[id].foot == mark.foot
    }
  }
}
