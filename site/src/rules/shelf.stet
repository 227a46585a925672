// A child's ferns, as one browser tab knows them. Each is stored by itself, under its own id, so
// that another tab can change the others at the same time.
import json { Json }
import ./keepsake { Keepsake, MovedAir }

pub const room = 8

// What storage has yet to be given: a change of hers, or only air that has moved by itself.
pub type Unsaved = nothing | air | change

pub data Entry {
  keepsake: Keepsake,
  // The text that this tab last read or wrote for it, by which it knows another tab's change.
  stored: Text? = none,
  unsaved: Unsaved = :change,
}

pub type Shelf {
  pub readonly ferns: Map<Text, Entry> = Map(),
  // The text of each fern that couldn't be opened. It stays in storage until she throws it away.
  pub readonly damaged: Map<Text, Text> = Map(),
}

pub fn Shelf.new() -> Shelf { Shelf {} }

spec fn differs_only_in(before: Shelf, after: Shelf, id: Str) -> Bool {
  every other: Text {
    other == id or identical(after.ferns.get(other), before.ferns.get(other))
  }
}

pub fn Shelf.put(edit self, id: Str, take keepsake: Keepsake) {
  claim differs_only_in(old self, self, id)
  claim @ferns.get(id) is some(entry)
    and identical(entry.keepsake, keepsake)
    and entry.unsaved == :change

  @ferns[id] = Entry { keepsake, stored: @ferns.get(id)?.stored }
}

// The fern has all that she gave it, and is waiting to save a change of hers just if it was before.
spec fn has_only_moved_air(before: Shelf, after: Shelf, id: Str) -> Bool {
  differs_only_in(before, after, id) and match (before.ferns.get(id), after.ferns.get(id)) {
    (some(was), some(now)) => identical(now.keepsake, Keepsake {
      ..was.keepsake,
      air: now.keepsake.air,
    }) and (now.unsaved == :change) == (was.unsaved == :change)
    (was, now) => was is none and now is none
  }
}

pub fn Shelf.put_air(edit self, id: Str, air: [Int]) {
  claim has_only_moved_air(old self, self, id)

  edit entry = @ferns.get(id) else return
  entry.keepsake.air = air
  if entry.unsaved == :nothing { entry.unsaved = :air }
}

// Takes in the air that's in storage now, unless it's damaged, or is from before her last change.
pub fn Shelf.take_in_air(edit self, id: Str, text: Str) {
  claim has_only_moved_air(old self, self, id)

  edit entry = @ferns.get(id) else return
  moved = json.try_decode<MovedAir>(text) else return
  if entry.unsaved != :nothing or entry.stored != moved.fern_text { return }
  settled = Keepsake { ..entry.keepsake, air: moved.air }
  if settled != entry.keepsake and settled.fern() is not none { entry.keepsake = settled }
}

pub fn Shelf.mark_saved(edit self, id: Str, text: Str) {
  claim differs_only_in(old self, self, id)

  if edit @ferns.get(id) is some(entry) {
    (entry.stored, entry.unsaved) = (some(text), Unsaved.nothing)
  }
}

pub fn Shelf.remove(edit self, id: Str) {
  claim differs_only_in(old self, self, id) and not @ferns.has(id)

  _ = @ferns.swap_remove(id)
  _ = @damaged.swap_remove(id)
}

// Catches up with the texts that are in storage now. A fern that another tab has changed is taken
// whole, and one that it hasn't keeps any change that this tab has yet to save.
pub fn Shelf.take_in(edit self, texts: Map<Text, Text>) {
  @ferns.retain((id, entry) => entry.stored == texts.get(id))
  @damaged.retain((id, text) => text == texts.get(id))
  for id, text in texts {
    if @ferns.has(id) or @damaged.has(id) { continue }
    if json.try_decode<Keepsake>(text) is some(keepsake) and keepsake.fern() is not none {
      @ferns[id] = Entry { keepsake, stored: text, unsaved: :nothing }
    } else {
      @damaged[id] = text
    }
  }
}

// What has happened to a fern in another tab.
pub type News = moved_air | changed | damaged | thrown_away

// What this shelf has taken in about that fern, if anything, since it was the earlier one.
//
// The air's own key stops a leak from writing over her change, but can't tell the two apart here.
// A fern's key is also written with nothing new but its air, as when she paints a part the color
// that it has, or by a tab with an older page. So this compares the ferns themselves. Any real
// change alters more than the air, unless it's "Start over", which leaves no pegs.
pub fn Shelf.news_of(self, id: Str, earlier: Shelf) -> News? {
  if @ferns.get(id) == earlier.ferns.get(id) { return none }
  entry = @ferns.get(id) else return if @damaged.has(id) { :damaged } else { :thrown_away }
  (was, now) = (earlier.ferns[id].keepsake, entry.keepsake)
  has_only_other_air = now == Keepsake { ..was, air: now.air }
  if has_only_other_air and not now.pegs.is_empty() { :moved_air } else { :changed }
}

// The ids of the oldest ferns, in order. If two tabs fill the last place at once, the newer fern
// waits out of sight until there's room.
pub fn Shelf.shown(self) -> List<Text> {
  claim result.size == min(@ferns.size, 8)

  ids = @ferns.keys().sorted()
  ids[..min(ids.size, room)]
}

pub fn Shelf.unused_name(self) -> Text {
  var number = 1
  while @ferns.any((_, entry) => entry.keepsake.name == "Fern {number}") { number += 1 }
  "Fern {number}"
}

data Named { name: Text }
Named is Json

// What a damaged fern was called, if that much can be read.
pub fn name_in(text: Str) -> Text? { json.try_decode<Named>(text)?.name }
