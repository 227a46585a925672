import ./building { play_with }
import ./play { Tool }
import ./samples { Small, full_fern }
import ./shape { Frond, Place, Site, coil_at }

// Browsers hold text like this, so it mustn't be changed to suit the code. The small frond is full
// and pinched, and has a pin. The breath that filled the stem hadn't yet been let go.
const toots = `{"name":"Toots","stems":[{"place":"middle","spring":"green","fronds":[{"bud":1,"size":"small","spring":"pink"}]}],"air":[40,6,3,3,3,3],"pegs":[1],"pins":[1]}`

fn opened(text: Str) -> Fern? { try (try json.try_decode<Keepsake>(text)).fern() }

test "a fern that the first version saved opens, with only the air that its peg holds" {
  fern = opened(toots) else panic("it should open")
  expect json.encode(Keepsake("Toots", fern)) == toots
  expect snapped_back(fern).air == [6, 6, 3, 3, 3, 3]
}

test "a saved fern that's damaged, or breaks a rule, doesn't open" {
  (sound, damaged) = each(
    (`"air":[40,`, `"air":[0,`),
    (`"air":[40,`, `"air":[5,`),
    (`[40,6,3,3,3,3]`, `[0,0,0,0,0,0]`),
    (`[40,6,`, `[41,6,`),
    (`[40,6,`, `[40,4,`),
    (`3,3],`, `3,-1],`),
    (`3,3],`, `3],`),
    (`3,3],`, `3,3,0],`),
    (`"pegs":[1]`, `"pegs":[1,1]`),
    (`"pegs":[1]`, `"pegs":[6]`),
    (`"pegs":[1]`, `"pegs":[2]`),
    (`"pins":[1]`, `"pins":[-1]`),
    (`"pins":[1]`, `"pins":[3]`),
    (`"bud":1`, `"bud":12`),
    (`"small"`, `"huge"`),
    (`"pins":[1]}`, `"pins":[1`),
  )
  expect toots.contains(sound) and opened(toots.replace(sound, damaged)) is none
}

fn filled(stems: [Stem]) -> Keepsake {
  Keepsake { name: "", stems, air: full_fern(plant_of(stems)).air, pegs: [], pins: [] }
}

test "a saved fern that she couldn't have built doesn't open" {
  frond = Frond { bud: 4, size: :small, spring: :pink }
  stem = Stem { place: :left, spring: :blue }
  expect filled([Stem { ..stem, fronds: [frond] }]).fern() is not none
  expect filled([]).fern() is none and filled([stem, stem]).fern() is none
  expect filled([Stem { ..stem, fronds: [frond, frond] }]).fern() is none
}

test "a saved fern may use the whole kit, but no more" {
  fronds = List.filled_by(9, bud => Frond { bud, size: :small, spring: :pink })
  full = filled([Stem { place: :middle, spring: :blue, fronds }])
  ids = List.filled_by(9, i => 1 + 5 * i)
  expect Keepsake { ..full, pegs: ids[..8], pins: ids[..4] }.fern() is not none
  expect Keepsake { ..full, pegs: ids }.fern() is none
  expect Keepsake { ..full, pins: ids[..5] }.fern() is none
}

test "any fern that she builds and plays with is read back as it was" (
  name: Text,
  fronds: [(Place, Frond); 6],
  uses: [(Tool, Small, Small); 6],
) {
  var fern = Fern(plant_of(Place.all.map(place => Stem { place, spring: :blue })))
  var sites = Place.all.map(place => Site { place })
  for (place, frond) in fronds {
    stem = coil_at(fern.plant, Site { place }) else panic("each place has a stem")
    fern = (building.grow_frond(fern, stem, frond) catch _ { continue }).fern
    sites.push(Site { place, bud: frond.bud })
  }

  var play = play_with(fern)
  for (tool, pick, time) in uses {
    play.advance(F64(time) / 3.0, time % 4 != 0)
    _ = play.apply(tool, coil_at(fern.plant, sites[pick % sites.size]) else panic("it was grown"))
    expect opened(json.encode(Keepsake(name, play.fern))) == play.fern
  }
}
