// Which fern is on show: one from the garden, a trick, or one of the child's own.
import storage
import widgets/toasts
import ./breath
import ./hand
import ./keeping
import ./rules/fern { Fern }
import ./rules/garden
import ./rules/play { Play }
import ./rules/progress { Progress }
import ./rules/tricks { Goal, Trick }
import ./sound
import ./world

pub table Mode | label: Str {
  garden       | "Garden"
  tricks       | "Tricks"
  own          | "My ferns"
}

pub var mode = Mode.garden
pub var fern_number: Size = 0
pub var trick = Trick.hold

// The time since this try at the trick worked. The party goes on if someone plays with the fern.
pub var seconds_since_win: F64? = none
pub live has_won = @mode == :tricks and @seconds_since_win is not none

// The ferns of the tabs that have been opened, and aren't showing. Her own are on the shelf.
var set_aside = Map<Mode, Play>()

live saved = storage.slot("tricks-done", Progress([]))
pub live done = Trick.all.filter(it => @saved.value.has_done(it))

pub live goals: List<Goal> = if @mode == :tricks { @trick.goals(world.current.fern) } else { [] }

pub live has_lost = @mode == :tricks and not @has_won and @trick.is_lost(world.current.fern)

pub fn switch_to(chosen: Mode) {
  if chosen == @mode { return }
  if world.is_her_own { keeping.catch_up() } else { @set_aside[@mode] = world.current }
  @mode = chosen
  if @set_aside.swap_remove(chosen) is some(play) {
    world.begin(play)
    begin_afresh()
  } else if chosen == :own {
    keeping.open_last()
    begin_afresh()
  } else {
    @trick = Trick.all.first_where(it => not @done.has(it)) else @trick
    start_over()
  }
}

pub fn grow_another() {
  @fern_number += 1
  start_over()
}

pub fn open_fern(id: Str) {
  if id == keeping.open_id { return }
  keeping.open(id)
  turn_to_her_fern()
}

pub fn start_new_fern() {
  if keeping.open_new() {
    turn_to_her_fern()
  } else {
    toasts.show("Your shelf is full, with eight ferns. Throw one away to make room.")
  }
}

pub action throw_fern_away() {
  skip if running

  if await keeping.throw_away(keeping.open_id, keeping.title_of(keeping.name)) {
    turn_to_her_fern()
  }
}

// On a phone the shelf is below the stage, which may have been scrolled out of sight.
fn turn_to_her_fern() {
  begin_afresh()
  Window.scroll_into_view("fern")
}

pub fn choose(chosen: Trick) {
  @trick = chosen
  start_over()
}

pub fn start_over() {
  match @mode {
    :garden => world.begin(garden.start(@fern_number))
    :tricks => {
      @seconds_since_win = none
      world.begin(@trick.start())
    }
    :own => {
      world.begin_her_own(Fern(world.current.fern.plant))
      keeping.keep()
    }
  }

  begin_afresh()
}

fn begin_afresh() {
  hand.aim_at(:nowhere)
  hand.pick_up(if world.is_her_own { :craft(:grow) } else { :tool(:peg) })
  breath.start_over(@mode != :tricks or @trick.has_breath())
}

pub fn advance(seconds: F64) {
  world.advance(seconds)
  if @mode != :tricks { return }
  if @seconds_since_win is some(so_far) {
    @seconds_since_win = so_far + seconds
  } else if @trick.is_done(world.current) {
    win()
  }
}

fn win() {
  @seconds_since_win = 0.0
  sound.play_fanfare()
  won = @trick
  @saved.change(it => it.record(won))
}
