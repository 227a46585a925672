import ../rules/samples { small_plant, stem, weak_frond }
import ./pose { open_pose }

test "a peg's tag reads the units in its whole branch" {
  var fern = Fern(small_plant())
  for _ in 0..19 { _ = fern.blow() }
  tubes = open_pose(fern.plant)
  expect [stem, weak_frond].map(id => tag_of(fern, tubes, id, 0.1).text) == ["19", "9"]
}
