// Lemmas that tie the fern's quick tests on ranges of numbers to the laws, which follow parents.
part of fern

proof fn pegs_divide_chambers(plant: Plant, pegs: [Int], id: Int) {
  require 0 <= id < plant.coils.size
  require every peg in pegs { 0 <= peg < plant.coils.size }
  decreases id

  spec nearest = laws.nearest_peg(plant, pegs, id)
  claim nearest == mouthpiece or (pegs.has(nearest) and plant.is_within(id, nearest))
  claim every peg in pegs { plant.is_within(id, peg) == plant.is_within(nearest, peg) }

  if plant.coils[id].parent is some(parent) { pegs_divide_chambers(plant, pegs, parent) }
}
