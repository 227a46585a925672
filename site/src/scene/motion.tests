import ../rules/beat { play_beat }
import ../rules/garden
import ../rules/plant { Plant, Sprout }
import ../rules/samples { Bud, Small, fern_of, full_fern, small_plant, stiff_frond, weak_frond }

type Frame { is_blowing: Bool, beats: u8, milliseconds: u8 }
type Use = pinch | release | prick | patch
type Turn { tool: Use, coil: Small, frame: Frame, repeats: Small }

fn use_tool(edit fern: Fern, tool: Use, id: Int) {
  match tool {
    :pinch => fern.pinch(id)
    :release => fern.release(id)
    :prick => fern.prick(id)
    :patch => fern.patch(id)
  }
}

// Looks at the tubes that the page would paint, with and without reduced motion.
fn check_drawing(fern: Fern, motion: Motion) {
  for is_calm in [false, true] {
    tubes = pose.pose(fern.plant, motion.stances(fern, is_calm))
    for id, coil in fern.plant.coils {
      expect 0.0 <= tubes[id].unrolled <= F64(coil.length)
      if coil.parent is some(parent) and tubes[id].unrolled > 0.0 {
        expect tubes[parent].unrolled > F64(coil.opening) and tubes[id].emerged == 1.0
      }
    }
  }
}

test "no side coil is ever drawn open inside its parent's roll" (frames: List<Frame>) {
  var fern = Fern(small_plant())
  var motion = Motion(fern)
  for frame in frames {
    for number in 0..frame.beats % 24 { _ = play_beat(edit fern, number, frame.is_blowing) }
    motion.follow(fern, F64(frame.milliseconds) / 1000.0, frame.is_blowing)
    check_drawing(fern, motion)
  }
}

test "the drawing keeps to the rules on any plant, with pegs and pinholes" (
  buds: [Bud; 8],
  turns: [Turn; 16],
) {
  var fern = fern_of(buds)
  var motion = Motion(fern)
  for Turn { tool, coil, frame, repeats } in turns {
    use_tool(edit fern, tool, coil % fern.air.size)
    for number in 0..frame.beats % 24 { _ = play_beat(edit fern, number, frame.is_blowing) }
    for _ in 0..=repeats % 4 {
      motion.follow(fern, F64(frame.milliseconds) / 1000.0, frame.is_blowing)
      check_drawing(fern, motion)
    }
  }

  for _ in 0..20 { motion.follow(fern, 0.25, false) }
  expect motion.stances(fern, true).map(it => it.unrolled) == fern.air.map(units => F64(units))
}

test "the drawing keeps to the rules on each species, with pegs and pinholes" {
  var play = garden.start(each(0..3))
  frames_a_second = each(4, 30)
  var motion = Motion(play.fern)
  fronds = play.fern.plant.sides_of(0)
  for second in 0..18 {
    if second == 9 {
      for id in [fronds[0], fronds[3]] { expect play.apply(:peg, id) == :pinched }
      for id in [0, fronds[1], fronds[3]] { expect play.apply(:pin, id) == :pricked }
    }

    is_blowing = second < 11 or second > 14
    for _ in 0..frames_a_second {
      play.advance(1.0 / F64(frames_a_second), is_blowing)
      motion.follow(play.fern, 1.0 / F64(frames_a_second), is_blowing)
      check_drawing(play.fern, motion)
    }
  }
}

test "the paper comes to rest just where the air is" {
  var fern = Fern(small_plant())
  var motion = Motion(fern)
  for _ in 0..19 { _ = fern.blow() }
  for _ in 0..60 { motion.follow(fern, 0.016, true) }
  expect motion.stances(fern, false).map(it => it.unrolled) == [8.0, 2.0, 6.0, 3.0]
}

test "only a pricked coil trembles, and not if the fern is calm" {
  var fern = Fern(small_plant())
  for _ in 0..21 { _ = fern.blow() }
  fern.prick(weak_frond)
  while fern.leak(weak_frond) {}
  var motion = Motion(fern)
  motion.follow(fern, 0.05, true)

  expect 3.0 < motion.stances(fern, false)[weak_frond].unrolled <= 3.3
  expect motion.stances(fern, false)[stiff_frond].unrolled == 4.0
  expect motion.stances(fern, true)[weak_frond] == Stance { unrolled: 3.0 }
}

test "the paper stays with its own coils when a branch is snipped, or grown" {
  var fern = full_fern(small_plant())
  var motion = Motion(fern)
  fern = fern.pruned(stiff_frond)
  motion.refit(fern, stiff_frond)
  expect motion.stances(fern, true).map(it => it.unrolled) == [8.0, 6.0, 3.0]

  fern = fern.grafted(0, 1, Plant([Sprout { length: 4, spring: :pink }]))
  motion.refit(fern, 1)
  expect motion.stances(fern, true).map(it => it.unrolled) == [8.0, 0.0, 6.0, 3.0]
}

test "a cutting that's put back is drawn open at once, but never inside its stem's roll" {
  var fern = full_fern(small_plant())
  rest = fern.pruned(weak_frond)
  (drawn, unrolled) = each((rest, [8.0, 4.0, 6.0, 3.0]), (Fern(rest.plant), [0.0, 0.0, 0.0, 0.0]))
  var motion = Motion(drawn)
  motion.refit(rest.rejoined(fern.cutting(weak_frond), 0).fern, weak_frond)
  expect motion.stances(fern, true).map(it => it.unrolled) == unrolled
}
