// A fern that's being played with, in real time.
import ./beat { beats_per_leak, play_beat }
import ./fern { Fern, differs_only_at }
import ./laws

// The springs push air out this much faster than a child blows it in.
const snap_speed = 2.4

pub type Tool = peg | pin

// How many of each tool may be in use at once.
pub data Kit { pegs: Size = 0, pins: Size = 0 }

pub type Outcome = pinched | released | pricked | patched | none_left | still_covered

pub type Play {
  pub readonly fern: Fern,
  pub readonly kit: Kit,
  // The units of air in one second of blowing.
  pace: F64,
  beats_played: Int = 0,
  // The beats since anyone blew or any air moved.
  quiet_beats: Int = 0,
  // The part of a beat that's left over from the last frame.
  beats_due: F64 = 0.0,
}
  claim @fern.pegs.size <= @kit.pegs and @fern.holes.size <= @kit.pins
  claim @beats_played >= 0 and @quiet_beats >= 0
  claim if @quiet_beats > 0 { laws.has_still_springs(@fern) }
  // The pinholes are still too, once the quiet reaches back to their last turn.
  claim if @quiet_beats > (@beats_played + beats_per_leak - 1) % beats_per_leak {
    laws.has_still_holes(@fern)
  }

pub fn Play.new(take fern: Fern, kit: Kit, seconds_to_fill: F64) -> Play {
  require fern.pegs.size <= kit.pegs and fern.holes.size <= kit.pins

  Play { pace: F64(fern.plant.capacity()) / seconds_to_fill, fern, kit }
}

pub fn Play.advance(edit self, seconds: F64, is_blowing: Bool) {
  claim laws.keeps_plant_and_tools(old @fern, @fern) and laws.keeps_sealed_air(old @fern, @fern)

  @beats_due += seconds * @pace * (if is_blowing { 1.0 } else { snap_speed })
  while @beats_due >= 1.0 {
    has_moved = play_beat(edit @fern, @beats_played, is_blowing)
    @quiet_beats = if has_moved or is_blowing { 0 } else { @quiet_beats + 1 }
    @beats_played += 1
    @beats_due -= 1.0
  }
}

// Whether the fern is holding its pose by itself, even after every pinhole has had its turn.
pub fn Play.is_at_rest(self) -> Bool {
  claim if result {
    laws.has_still_springs(@fern) and laws.has_still_holes(@fern)
  }

  @quiet_beats >= beats_per_leak
}

pub fn Play.spare(self, tool: Tool) -> Int {
  match tool {
    :peg => @kit.pegs - @fern.pegs.size
    :pin => @kit.pins - @fern.holes.size
  }
}

pub fn Play.is_applied(self, tool: Tool, id: Int) -> Bool {
  match tool {
    :peg => @fern.pegs.has(id)
    :pin => @fern.holes.has(id)
  }
}

// Using a tool on a coil a second time undoes the first.
pub fn Play.apply(edit self, tool: Tool, id: Int) -> Outcome {
  claim @fern.air == old @fern.air
  claim identical(@fern.plant, old @fern.plant) and @kit == old @kit
  claim match tool {
    :peg => @fern.holes == old @fern.holes and differs_only_at(old @fern.pegs, @fern.pegs, id)
    :pin => @fern.pegs == old @fern.pegs and differs_only_at(old @fern.holes, @fern.holes, id)
  }

  // A peg comes off only when it's released, and then it always does.
  claim every peg in old @fern.pegs { @fern.pegs.has(peg) == not (tool == :peg and id == peg) }

  // A tool works whenever the coil is in reach and there's one to spare.
  spec had_peg = old @fern.pegs.has(id)
  spec had_hole = old @fern.holes.has(id)
  spec is_in_reach = laws.is_in_reach(old @fern, id)
  claim match tool {
    :peg => @fern.pegs.has(id) == (not had_peg and is_in_reach and old @fern.pegs.size < @kit.pegs)
    :pin =>
      @fern.holes.has(id) == (not had_hole and is_in_reach and old @fern.holes.size < @kit.pins)
  }

  // The outcome says what happened.
  claim match result {
    :pinched => not had_peg and @fern.pegs.has(id)
    :released => had_peg and not @fern.pegs.has(id)
    :pricked => not had_hole and @fern.holes.has(id)
    :patched => had_hole and not @fern.holes.has(id)
    :none_left => is_in_reach and identical(@fern, old @fern)
    :still_covered => not is_in_reach and identical(@fern, old @fern)
  }

  outcome = outcome_of(tool, @is_applied(tool, id), @fern.is_uncovered(id), @spare(tool) > 0)
  match outcome {
    :pinched => @fern.pinch(id)
    :released => @fern.release(id)
    :pricked => @fern.prick(id)
    :patched => @fern.patch(id)
    :none_left | :still_covered => {}
  }

  @quiet_beats = 0
  outcome
}

table outcome_of(tool: Tool, is_applied: Bool, is_uncovered: Bool, has_spare: Bool) -> Outcome {
  :peg | true | _     | _     => :released
  :pin | true | _     | _     => :patched
  _    | _    | false | _     => :still_covered
  _    | _    | _     | false => :none_left
  :peg | _    | _     | _     => :pinched
  :pin | _    | _     | _     => :pricked
}
