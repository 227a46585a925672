// What the models of building and of Undo share: the moves that she can make, and a plain account
// of her fern. That knows each part by where it grows, and never by a coil's number.
import ./building { grow_frond, grow_stem, paint, play_with, snip }
import ./fern { Fern }
import ./history { History }
import ./plant { Spring }
import ./play { Play, Tool }
import ./samples { Small }
import ./shape { Frond, Site, coil_at, site_of }

pub data Part {
  site: Site,
  spring: Spring,
  holds: Int,
  air: List<Int>,
  has_peg: Bool,
  has_pin: Bool,
}

pub type Move =
  | stem(Spring)
  | frond(Small, Frond)
  | paint(Small, Spring)
  | snip(Small)
  | tool(Small, Tool)
  | blow(Small)
  | rest(Small)

pub fn parts_of(fern: Fern) -> List<Part> {
  var parts = List<Part>()
  for id, coil in fern.plant.coils {
    if fern.plant.is_leaflet(id) {
      edit frond = parts[parts.size - 1]
      expect coil.spring == frond.spring and not fern.pegs.has(id) and not fern.holes.has(id)
      frond.holds += coil.length
      frond.air.push(fern.air[id])
    } else {
      parts.push(Part {
        site: site_of(fern.plant, id),
        spring: coil.spring,
        holds: coil.length,
        air: [fern.air[id]],
        has_peg: fern.pegs.has(id),
        has_pin: fern.holes.has(id),
      })
    }
  }

  parts
}

fn picked(fern: Fern, pick: Int, parts: [Part]) -> Size {
  coil_at(fern.plant, parts[pick % parts.size].site) else panic("a part has no coil")
}

// Makes the move on the real fern, and fails if it's refused.
pub fn make_move(edit play: Play, edit history: History, move: Move) {
  (fern, parts) = (copy play.fern, parts_of(play.fern))
  stems = parts.filter(it => it.site.bud is none)
  rebuilt = match move {
    :stem(spring) => grow_stem(fern, spring)
    :frond(pick, frond) => grow_frond(fern, picked(fern, pick, stems), frond)
    :paint(pick, spring) => paint(fern, picked(fern, pick, parts), spring)
    :snip(pick) => snip(fern, picked(fern, pick, parts))
    :tool(pick, tool) => {
      _ = play.apply(tool, picked(fern, pick, parts))
      return
    }
    :blow(time) => return play.advance(F64(time), true)
    :rest(time) => return play.advance(F64(time) / 8.0, false)
  }

  history.record(fern, rebuilt)
  play = play_with(rebuilt.fern)
}
