// Keeps a child's ferns in her browser, and puts the one that she opens on the stage.
//
// These are stored as plain texts, and not as `storage.records`, since a text is written at once
// and so outlasts a reload that comes straight after a change.
//
// A browser has no lock on them, so any write may replace one that another tab has just made.
// That's why only her changes go under a fern's key, and air that moves by itself has a key of its
// own.
import json
import page { Storage }
import storage
import widgets/dialog
import widgets/toasts
import ./rules/building { play_with, seedling }
import ./rules/keepsake { Keepsake, MovedAir, snapped_back, with_pinched_air }
import ./rules/shelf { Entry, Shelf, name_in, room }
import ./world

const prefix = "fern/"
const air_prefix = "air/"
const last_used_key = "last-fern"

pub var shelf = Shelf()

// The fern that's on the stage, or was when she left My ferns.
pub var open_id = ""

// Whether another tab was the last to change it. That tab then saves its air as it settles.
var is_following = false

pub live name: Text = @shelf.ferns.get(@open_id)?.keepsake.name else ""
pub live has_unsaved = @shelf.ferns.any((_, entry) => entry.unsaved != :nothing)

live is_showing = world.outline is not none
live other_tabs = storage.watch(prefix, on.outside_change: read_storage())
live other_tabs_air = storage.watch(air_prefix, on.outside_change: read_storage())

pub const unsaved_notice = "This browser couldn't save your fern. You can go on playing, but a reload would lose your changes."

pub fn title_of(fern_name: Str) -> Text {
  if fern_name.is_blank() { "the fern with no name" } else { "“{fern_name}”" }
}

pub fn damage_notice(text: Str) -> Text {
  title = name_in(text).map(it => title_of(it)) else "one of your ferns"
  "We couldn't open {title}, because what was saved is damaged."
}

task read_at_start { read_storage() }

fn read_storage() {
  var texts = Map<Text, Text>()
  for key in Storage.keys(:local) {
    if key.strip_prefix(prefix) is some(id) and Storage.get(:local, key) is some(text) {
      texts[id] = text
    }
  }

  before = copy @shelf
  @shelf.take_in(texts)
  for id, _ in texts {
    if Storage.get(:local, "{air_prefix}{id}") is some(text) { @shelf.take_in_air(id, text) }
  }

  for id, text in @shelf.damaged {
    if not before.damaged.has(id) { toasts.show(damage_notice(text), kind: :warning) }
  }

  if not @is_showing or @shelf.ferns.get(@open_id) == before.ferns.get(@open_id) { return }
  if @shelf.ferns.has(@open_id) {
    kept = @shelf.ferns[@open_id].keepsake
    if kept.has_only_settled(before.ferns[@open_id].keepsake) {
      world.replace_air(with_pinched_air(world.current.fern, kept))
    } else {
      world.forget_steps()
      put_on_stage(@open_id)
    }

    @is_following = true
  } else {
    if not @shelf.damaged.has(@open_id) { toasts.show("That fern was thrown away in another tab.") }
    open_any()
  }
}

fn put_on_stage(id: Str) {
  fern = @shelf.ferns[id].keepsake.fern() else panic("the shelf has only ferns that open")
  @open_id = id
  world.begin(play_with(snapped_back(fern)), true)
}

fn mark_used() {
  @is_following = false
  _ = Storage.set(:local, last_used_key, @open_id)
}

// Opens the fern that she last used, or failing that another, or a new one.
pub fn open_last() {
  read_storage()
  open_any()
}

fn open_any() {
  choices = [@open_id, Storage.get(:local, last_used_key) else ""] + @shelf.shown()
  put_on_stage(choices.first_where(id => @shelf.ferns.has(id)) else add_seedling())
  world.forget_steps()
  mark_used()
}

pub fn open(id: Str) {
  catch_up()
  if not @shelf.ferns.has(id) { return }
  put_on_stage(id)
  world.forget_steps()
  mark_used()
}

// Returns false if the shelf is full.
pub fn open_new() -> Bool {
  read_storage()
  if @shelf.ferns.size >= room { return false }
  open(add_seedling())
  true
}

// Asks her first, and returns whether it went. The fern may be a damaged one.
pub fn throw_away(id: Text, title: Text) -> Bool {
  is_sure = await dialog.confirm(
    "Throw away {title}?",
    detail: "You can't get it back.",
    accept: "Throw it away",
    decline: "Keep it",
    is_destructive: true,
  )

  if not is_sure { return false }
  erase(id)
  if @is_showing and id == @open_id { open_any() }
  true
}

fn erase(id: Str) {
  claim before Storage.set(_, key, _) { key == "fern/{id}" or key == "air/{id}" }

  _ = Storage.set(:local, "{prefix}{id}", none)
  _ = Storage.set(:local, "{air_prefix}{id}", none)
  @shelf.remove(id)
}

// An id starts with the time, which keeps the shelf in order.
fn add_seedling() -> Text {
  id = "{Clock.now().ms().zero_pad(15)}-{page.uuid()}"
  save(id, Keepsake(@shelf.unused_name(), seedling()))
  id
}

pub fn rename(new_name: Str) { keep_as(new_name) }

// Call this after she changes whichever fern is on the stage.
pub fn keep() { keep_as(@name) }

fn keep_as(new_name: Str) {
  if not @is_showing { return }
  save(@open_id, Keepsake(new_name, world.current.fern))
  mark_used()
}

// A change of hers replaces whatever another tab saved for that fern.
fn save(id: Str, keepsake: Keepsake) {
  claim before Storage.set(_, key, _) { key == "fern/{id}" or key == "air/{id}" }

  was_failing = @has_unsaved
  @shelf.put(id, keepsake)
  text = json.encode(keepsake)
  if Storage.set(:local, "{prefix}{id}", text) {
    finish_saving(id, text)
  } else if not was_failing {
    toasts.show(unsaved_notice, kind: :warning)
  }
}

// The old air has to go, or it would count again if she put the fern back just as it once was.
fn finish_saving(id: Str, text: Str) {
  _ = Storage.set(:local, "{air_prefix}{id}", none)
  @shelf.mark_saved(id, text)
}

fn save_air(id: Str, entry: Entry) {
  claim before Storage.set(_, key, _) { key == "air/{id}" }

  fern_text = entry.stored else panic("only a fern that's saved has just its air to save")
  text = json.encode(MovedAir { fern_text, air: entry.keepsake.air })
  if Storage.set(:local, "{air_prefix}{id}", text) { @shelf.mark_saved(id, fern_text) }
}

fn save_again(id: Str, entry: Entry) {
  text = json.encode(entry.keepsake)
  if Storage.set_if_unchanged(:local, "{prefix}{id}", entry.stored, text) {
    finish_saving(id, text)
  }
}

// Saves the air that has moved by itself behind her pegs, and tries any failed save again. Neither
// is a new change of hers, so neither replaces one from another tab.
pub fn catch_up() {
  was_failing = @has_unsaved
  fern = world.current.fern
  if @is_showing and not @is_following and @shelf.ferns[@open_id].keepsake.is_out_of_date(fern) {
    @shelf.put_air(@open_id, fern.air)
  }

  if not @has_unsaved { return }
  read_storage()
  for id, entry in copy @shelf.ferns {
    match entry.unsaved {
      :nothing => {}
      :air => save_air(id, entry)
      :change => save_again(id, entry)
    }
  }

  if @has_unsaved and not was_failing { toasts.show(unsaved_notice, kind: :warning) }
}

task catch_up_often {
  run while @is_showing or @has_unsaved

  loop {
    await sleep(500ms)
    catch_up()
  }
}

task catch_up_on_leaving {
  loop {
    await Window.wait_for(["pagehide"])
    catch_up()
  }
}
