// Which of her ferns is open, and keeping the stage and the shelf in step with each other.
import page
import storage
import widgets/dialog
import widgets/toasts
import ./rules/building { seedling }
import ./rules/keepsake { Keepsake, snapped_back, with_pinched_air }
import ./rules/shelf { News, Shelf, name_in, room }
import ./saving
import ./world

// The fern that's on the stage, or was when she left My ferns.
pub var open_id = ""

// Whether another tab was the last to change it. That tab then saves its air as it settles.
var is_following = false

pub live name: Text = saving.shelf.ferns.get(@open_id)?.keepsake.name else ""

live other_tabs = storage.watch(saving.fern_prefix, on.outside_change: refresh())
live other_tabs_air = storage.watch(saving.air_prefix, on.outside_change: refresh())

pub const unsaved_notice = "This browser couldn't save your fern. You can go on playing, but a reload would lose your changes."

pub fn title_of(fern_name: Str) -> Text {
  if fern_name.is_blank() { "the fern with no name" } else { "“{fern_name}”" }
}

pub fn damage_notice(text: Str) -> Text {
  title = name_in(text).map(it => title_of(it)) else "one of your ferns"
  "We couldn't open {title}, because what was saved is damaged."
}

task refresh_at_start { refresh() }

fn refresh() {
  before = copy saving.shelf
  saving.read()
  warn_of_new_damage(before)
  if world.is_her_own and saving.shelf.news_of(@open_id, before) is some(news) { follow(news) }
}

fn warn_of_new_damage(before: Shelf) {
  for id, text in saving.shelf.damaged {
    if not before.damaged.has(id) { toasts.show(damage_notice(text), kind: :warning) }
  }
}

// Shows what another tab has done to the fern that's on the stage.
fn follow(news: News) {
  match news {
    :moved_air => {
      world.replace_air(with_pinched_air(world.current.fern, saving.shelf.ferns[@open_id].keepsake))
      @is_following = true
    }
    :changed => {
      put_on_stage(@open_id)
      @is_following = true
    }
    :damaged => open_any()
    :thrown_away => {
      toasts.show("That fern was thrown away in another tab.")
      open_any()
    }
  }
}

fn put_on_stage(id: Str) {
  fern = saving.shelf.ferns[id].keepsake.fern() else panic("the shelf has only ferns that open")
  @open_id = id
  world.begin_her_own(snapped_back(fern))
  world.forget_steps()
}

fn mark_used() {
  @is_following = false
  saving.mark_used(@open_id)
}

fn take_from_shelf(id: Str) {
  put_on_stage(id)
  mark_used()
}

// Opens the fern that she last used, or failing that another, or a new one.
pub fn open_last() {
  refresh()
  open_any()
}

fn open_any() {
  choices = [@open_id, saving.last_used() else ""] + saving.shelf.shown()
  take_from_shelf(choices.first_where(id => saving.shelf.ferns.has(id)) else add_seedling())
}

pub fn open(id: Str) {
  catch_up()
  if saving.shelf.ferns.has(id) { take_from_shelf(id) }
}

// Returns false if the shelf is full.
pub fn open_new() -> Bool {
  refresh()
  if saving.shelf.ferns.size >= room { return false }
  open(add_seedling())
  true
}

// Asks her first, and returns whether it went. The fern may be a damaged one.
pub fn throw_away(id: Text, title: Text) -> Bool {
  is_sure = await dialog.confirm(
    "Throw away {title}?",
    detail: "You can't get it back.",
    accept: "Throw it away",
    decline: "Keep it",
    is_destructive: true,
  )

  if not is_sure { return false }
  saving.erase(id)
  if world.is_her_own and id == @open_id { open_any() }
  true
}

// An id starts with the time, which keeps the shelf in order.
fn add_seedling() -> Text {
  id = "{Clock.now().ms().zero_pad(15)}-{page.uuid()}"
  warn_if_unsaved(() => saving.save_change(id, Keepsake(saving.shelf.unused_name(), seedling())))
  id
}

// Call this after she changes whichever fern is on the stage, or types its name.
pub fn keep(new_name: Str? = none) {
  if not world.is_her_own { return }
  warn_if_unsaved(() => {
    saving.save_change(@open_id, Keepsake(new_name else @name, world.current.fern))
  })

  mark_used()
}

// Saves the air that has moved by itself behind her pegs, and tries any failed save again. Neither
// is a new change of hers, so neither replaces one from another tab.
pub fn catch_up() {
  warn_if_unsaved(() => {
    if has_air_to_save() { saving.note_air(@open_id, world.current.fern.air) }
    if not saving.has_unsaved { return }
    refresh()
    saving.save_waiting()
  })
}

fn has_air_to_save() -> Bool {
  world.is_her_own
    and not @is_following
    and saving.shelf.ferns[@open_id].keepsake.is_out_of_date(world.current.fern)
}

// She's warned when saving begins to fail, and not again until it has worked.
fn warn_if_unsaved(save: fn()) {
  was_failing = saving.has_unsaved
  save()
  if saving.has_unsaved and not was_failing { toasts.show(unsaved_notice, kind: :warning) }
}

task catch_up_often {
  run while world.is_her_own or saving.has_unsaved

  loop {
    await sleep(500ms)
    catch_up()
  }
}

task catch_up_on_leaving {
  loop {
    await Window.wait_for(["pagehide"])
    catch_up()
  }
}
