import ../rules/beat { play_beat }
import ../rules/samples { small_plant, stiff_frond, weak_frond }

type Frame { is_blowing: Bool, beats: u8, milliseconds: u8 }

test "no side coil is ever drawn open inside its parent's roll" (frames: List<Frame>) {
  var fern = Fern(small_plant())
  var motion = Motion(fern)
  for frame in frames {
    for number in 0..frame.beats % 24 { _ = play_beat(edit fern, number, frame.is_blowing) }
    motion.follow(fern, F64(frame.milliseconds) / 1000.0, frame.is_blowing)
    stances = motion.stances(fern, false)
    for id, coil in fern.plant.coils {
      parent = coil.parent else continue
      expect stances[id].unrolled == 0.0 or stances[parent].unrolled > F64(coil.opening)
    }
  }
}

test "the paper comes to rest just where the air is" {
  var fern = Fern(small_plant())
  var motion = Motion(fern)
  for _ in 0..19 { _ = fern.blow() }
  for _ in 0..60 { motion.follow(fern, 0.016, true) }
  expect motion.stances(fern, false).map(it => it.unrolled) == [8.0, 2.0, 6.0, 3.0]
}

test "only a pricked coil trembles, and not if the fern is calm" {
  var fern = Fern(small_plant())
  for _ in 0..21 { _ = fern.blow() }
  fern.prick(weak_frond)
  while fern.leak(weak_frond) {}
  var motion = Motion(fern)
  motion.follow(fern, 0.05, true)

  expect 3.0 < motion.stances(fern, false)[weak_frond].unrolled <= 3.3
  expect motion.stances(fern, false)[stiff_frond].unrolled == 4.0
  expect motion.stances(fern, true)[weak_frond] == Stance { unrolled: 3.0 }
}
