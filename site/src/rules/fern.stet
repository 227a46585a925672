// The air in a plant. It moves one whole unit at a time, and only the methods here can move it.
import ./plant { Plant }
import ./ranking { lowest }

pub type Fern { pub readonly plant: Plant, pub readonly air: List<Int> }
  claim @air.size == @plant.coils.size
  claim every id, coil in @plant.coils { 0 <= @air[id] <= coil.length }
  // A side coil has no air unless its parent is unrolled past it.
  claim every id, coil in @plant.coils {
    if coil.parent is some(parent) and @air[id] > 0 { @air[parent] > coil.opening }
  }

pub fn Fern.new(take plant: Plant) -> Fern {
  claim every units in result.air { units == 0 }

  Fern { air: List.filled(plant.coils.size, 0), plant }
}

pub fn Fern.is_full(self, id: Int) -> Bool { @air[id] == @plant.coils[id].length }

pub fn Fern.is_uncovered(self, id: Int) -> Bool {
  coil = @plant.coils[id]
  parent = coil.parent else return true
  @air[parent] > coil.opening
}

fn Fern.stiffness(self, id: Int) -> Int { @plant.coils[id].spring.stiffness }

fn Fern.can_open(self, id: Int) -> Bool { @is_uncovered(id) and not @is_full(id) }

// Whether the side coil's opening would be covered if that coil rolled back by one unit.
fn Fern.would_cover(self, id: Int, side: Int) -> Bool {
  @plant.coils[side].parent == id and @plant.coils[side].opening == @air[id] - 1
}

// A roll can't pass a side coil that's still sticking out.
fn Fern.can_close(self, id: Int) -> Bool {
  @air[id] > 0 and every side in id..@plant.coils[id].branch_end {
    @air[side] == 0 or not @would_cover(id, side)
  }
}

// How hard a coil squeezes its air. The spring decides that. Fullness only tells equal springs
// apart, so that they unroll side by side.
fn Fern.pressure(self, id: Int) -> Int {
  @stiffness(id) * 1000 + @air[id] * 999 / @plant.coils[id].length
}

// The coil whose spring pushes least, among those that pass the test.
fn Fern.weakest(self, is_candidate: fn(Int) -> Bool) -> Int? {
  lowest(@air.size, is_candidate, id => @pressure(id))
}

fn Fern.stiffest(self, is_candidate: fn(Int) -> Bool) -> Int? {
  lowest(@air.size, is_candidate, id => -@pressure(id))
}

// A coil gains air only if every weaker one that's uncovered is full.
spec fn opens_weakest_first(before: Fern, after: Fern) -> Bool {
  every id in 0..before.air.size {
    every other in 0..before.air.size {
      if after.air[id] > before.air[id] and before.stiffness(other) < before.stiffness(id) {
        before.is_full(other) or not before.is_uncovered(other)
      }
    }
  }
}

// Blows in one unit, and returns the coil that took it, if any had room.
pub fn Fern.blow(edit self) -> Int? {
  claim opens_weakest_first(old self, self)
  claim @air.sum() == old @air.sum() + (if result is none { 0 } else { 1 })
  claim (result is none) == every id in 0..@air.size { not old @can_open(id) }

  id = try @weakest(it => @can_open(it))
  @air[id] += 1
  id
}

// Lets one unit out of the mouthpiece, and returns the coil that gave it up, if any could.
pub fn Fern.exhale(edit self) -> Int? {
  claim @air.sum() == old @air.sum() - (if result is none { 0 } else { 1 })

  id = try @stiffest(it => @can_close(it))
  @air[id] -= 1
  id
}
