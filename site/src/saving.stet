// Her shelf, and the browser's storage that it's kept in. Nothing here touches the stage.
//
// Ferns are stored as plain texts, and not as `storage.records`, since a text is written at once
// and so outlasts a reload that comes straight after a change.
//
// A browser has no lock on them, so any write may replace one that another tab has just made.
// That's why only her changes go under a fern's key, and air that moves by itself has a key of its
// own.
import json
import page { Storage }
import ./rules/keepsake { Keepsake, MovedAir }
import ./rules/shelf { Shelf }

pub const fern_prefix = "fern/"
pub const air_prefix = "air/"
const last_used_key = "last-fern"

pub var shelf = Shelf()

pub live has_unsaved = @shelf.ferns.any((_, entry) => entry.unsaved != :nothing)

// Brings the shelf up to date with what other tabs have saved.
pub fn read() {
  var texts = Map<Text, Text>()
  for key in Storage.keys(:local) {
    if key.strip_prefix(fern_prefix) is some(id) and Storage.get(:local, key) is some(text) {
      texts[id] = text
    }
  }

  @shelf.take_in(texts)
  for id, _ in texts {
    if Storage.get(:local, "{air_prefix}{id}") is some(text) { @shelf.take_in_air(id, text) }
  }
}

// If storage won't take it, the change stays on the shelf for `save_waiting`.
pub fn save_change(id: Str, take keepsake: Keepsake) {
  claim before Storage.set(_, key, _) { key == "fern/{id}" or key == "air/{id}" }

  @shelf.put(id, keepsake)
  write_fern(id)
}

// Air that has moved by itself always waits for `save_waiting`.
pub fn note_air(id: Str, air: [Int]) { @shelf.put_air(id, air) }

pub fn save_waiting() {
  for id, entry in copy @shelf.ferns {
    match entry.unsaved {
      :nothing => {}
      :air => write_air(id)
      :change => write_fern(id, is_retry: true)
    }
  }
}

// A change that she has just made replaces whatever another tab saved. A retry doesn't, since the
// other tab's change is then the later one.
fn write_fern(id: Str, is_retry: Bool = false) {
  entry = @shelf.ferns[id]
  text = json.encode(entry.keepsake)
  is_written = if is_retry {
    Storage.set_if_unchanged(:local, "{fern_prefix}{id}", entry.stored, text)
  } else {
    Storage.set(:local, "{fern_prefix}{id}", text)
  }

  if not is_written { return }

  // The old air has to go, or it would count again if she put the fern back just as it once was.
  _ = Storage.set(:local, "{air_prefix}{id}", none)
  @shelf.mark_saved(id, text)
}

fn write_air(id: Str) {
  claim before Storage.set(_, key, _) { key == "air/{id}" }

  entry = @shelf.ferns[id]
  fern_text = entry.stored else panic("only a fern that's saved has just its air to save")
  text = json.encode(MovedAir { fern_text, air: entry.keepsake.air })
  if Storage.set(:local, "{air_prefix}{id}", text) { @shelf.mark_saved(id, fern_text) }
}

pub fn erase(id: Str) {
  claim before Storage.set(_, key, _) { key == "fern/{id}" or key == "air/{id}" }

  _ = Storage.set(:local, "{fern_prefix}{id}", none)
  _ = Storage.set(:local, "{air_prefix}{id}", none)
  @shelf.remove(id)
}

pub fn last_used() -> Text? { Storage.get(:local, last_used_key) }

pub fn mark_used(id: Str) { _ = Storage.set(:local, last_used_key, id) }
