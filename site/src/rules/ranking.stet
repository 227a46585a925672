// The candidate below `count` that has the lowest score. A tie goes to the first.
pub fn lowest(count: Size, is_candidate: fn(Int) -> Bool, score: fn(Int) -> Int) -> Int? {
  claim match result {
    some(winner) => 0 <= winner < count and is_candidate(winner) and every id in 0..count {
      if is_candidate(id) { score(winner) <= score(id) }
    }
    none => every id in 0..count { not is_candidate(id) }
  }

  var best: Int? = none
  for id in 0..count {
    invariant match best {
      some(leader) => 0 <= leader < id and is_candidate(leader) and every seen in 0..id {
        if is_candidate(seen) { score(leader) <= score(seen) }
      }
      none => every seen in 0..id { not is_candidate(seen) }
    }

    if not is_candidate(id) { continue }
    if best is some(leader) and score(leader) <= score(id) { continue }
    best = id
  }

  best
}

expect lowest(6, id => id != 3, id => (id - 3).abs()) == 2
expect lowest(6, _ => false, id => id) is none
