// What the stage paints, read back from its canvases' pixels, and then how it's laid out in windows
// of many sizes.
import test_tabs { BrowserTab, becomes_true, css, wait }
import ../driving {
  bud_place, levels, open_page, open_phone, open_workshop, press_all, readings, seals,
}
import ../rules/building { play_with }
import ../rules/fern { Fern }
import ../rules/garden
import ../rules/samples { largest_shape }
import ../rules/shape { Site, plant_of }
import ../scene/motion { Motion }
import ../scene/outline { Outline }

with test_tabs

data Pixel { x: Int, y: Int }

// These places are in the third trick, which has each kind of goal. They were read off a picture of
// the page.
const tip_star = Pixel { x: 183, y: 188 }
const halfway_star = Pixel { x: 499, y: 189 }
const sleeper = Pixel { x: 306, y: 124 }
const sleeper_when_curled = Pixel { x: 383, y: 386 }
const sleeper_when_won = Pixel { x: 428, y: 173 }
const pin_head = Pixel { x: 474, y: 237 }
const blue_tag = Pixel { x: 322, y: 342 }
const green_tag = Pixel { x: 414, y: 287 }
const stem_tag = Pixel { x: 310, y: 374 }

const gold = "#ffd84d"
const pin_red = "#f5323f"
const cream = "#fff3df"

fn open_trick() -> BrowserTab {
  tab = open_page()
  tab.click("Tricks")
  tab.click("Trick 3")
  tab
}

// Leaves the child blowing.
fn fill_fern(tab: BrowserTab) {
  tab.press("k")
  wait(6s)
}

fn color(tab: BrowserTab, pixel: Pixel) -> Text {
  found = tab.color_at(css("#fern"), F64(pixel.x), F64(pixel.y))
  if found.a < 255 { "clear" } else { "#{found.r.hex(2)}{found.g.hex(2)}{found.b.hex(2)}" }
}

fn filled_stars(tab: BrowserTab) -> List<Pixel> {
  [tip_star, halfway_star].filter(star => color(tab, star) == gold)
}

fn row_through(tab: BrowserTab, tag: Pixel) -> List<Text> {
  List.filled_by(48, i => color(tab, Pixel { ..tag, x: tag.x - 24 + i }))
}

// A digit's shape depends on the machine's fonts, but a tag is 12 pixels wide, and 8 more for each.
fn digits_on(tab: BrowserTab, tag: Pixel) -> Int {
  row = row_through(tab, tag)
  left = row.find_where(it => it == cream) else return 0
  right = row.find_last_where(it => it == cream) else return 0
  (right - left - 6) / 8
}

fn units_in_fern(tab: BrowserTab) -> Int { levels(tab).sum(level => level.air) }

// Starts over, and pinches the stem once the fern has just this much air.
fn seal_in(tab: BrowserTab, units: Int) {
  tab.click("Start over")
  tab.press("k")
  expect becomes_true(5s, () => units_in_fern(tab) == units)
  press_all(tab, "up p k escape")
  wait(100ms)
  expect seals(tab) == ["{units} units", "main stem"]
}

test "a coil is painted in its spring's color" {
  tab = open_trick()
  fill_fern(tab)
  expect row_through(tab, Pixel { x: 270, y: 105 }).has(gold)
  expect row_through(tab, Pixel { x: 440, y: 228 }).has("#5fd068")
  expect row_through(tab, Pixel { x: 270, y: 268 }).has("#35b6e8")
  expect row_through(tab, Pixel { x: 370, y: 400 }).has("#a07cf5")
}

test "a star is filled, and a sleeper is calm, just while its goal is met" {
  (asleep, awake) = ("#4a4585", "#d92638")
  tab = open_trick()
  wait(1s)
  expect filled_stars(tab).is_empty() and color(tab, sleeper_when_curled) == asleep

  fill_fern(tab)
  expect filled_stars(tab) == [tip_star] and color(tab, sleeper) == awake

  press_all(tab, "up up p up p h k escape")
  wait(6s)
  expect filled_stars(tab) == [tip_star, halfway_star] and color(tab, sleeper_when_won) == asleep
  expect color(tab, sleeper) != asleep

  tab.click("Release blue frond 1")
  wait(2s)
  expect filled_stars(tab) == [halfway_star]
}

test "a pin is painted halfway along its coil, however far that's open, until it's patched" {
  tab = open_trick()
  fill_fern(tab)
  expect color(tab, pin_head) != pin_red

  press_all(tab, "up up up p h")
  wait(250ms)
  expect readings(tab)[1] is "48 / 50" | "49 / 50"
  expect color(tab, pin_head) == pin_red
  wait(6s)
  expect readings(tab)[1] == "25 / 50" and color(tab, pin_head) == pin_red

  tab.press("h")
  wait(500ms)
  expect color(tab, pin_head) != pin_red
}

test "a pin goes in with its coil, and comes out to halfway with the next breath" {
  tab = open_trick()
  fill_fern(tab)

  // A peg on the top frond keeps the green one uncovered.
  press_all(tab, "up up up up p down h k")
  wait(4s)
  expect readings(tab)[1] == "0 / 50" and color(tab, pin_head) != pin_red
  fill_fern(tab)
  expect color(tab, pin_head) == pin_red
}

test "each peg's tag counts its own branch, and follows a leak" {
  tab = open_trick()
  fill_fern(tab)
  press_all(tab, "up up p up p")
  wait(500ms)

  // The whole fern has 170 units.
  expect digits_on(tab, blue_tag) == 2 and digits_on(tab, green_tag) == 2
  (blue_fifty, green_fifty) = (row_through(tab, blue_tag), row_through(tab, green_tag))

  // Only 7 of these 25 are in the frond's own coil.
  tab.press("h")
  wait(6s)
  expect seals(tab) == ["50 units", "blue frond 1", "25 units", "green frond 2"]
  expect digits_on(tab, green_tag) == 2
  expect row_through(tab, green_tag)[14..35] != green_fifty[14..35]
  expect row_through(tab, blue_tag)[14..35] == blue_fifty[14..35]

  tab.click("Release blue frond 1")
  wait(500ms)
  expect digits_on(tab, blue_tag) == 0
}

test "a peg's tag gains a digit just when its branch's count does" {
  set_time_limit(120s)
  tab = open_trick()

  // At this rate a frame adds no more than one unit.
  tab.set_frame_rate(40)
  for (units, digits) in [(9, 1), (10, 2), (99, 2), (100, 3)] {
    seal_in(tab, units)
    expect digits_on(tab, stem_tag) == digits
  }
}

test "the aim's halo is a solid, bright line" {
  tab = open_trick()
  wait(250ms)
  across_stem = Pixel { x: 370, y: 400 }
  expect not row_through(tab, across_stem).has("#ffe97a")
  tab.press("up")
  wait(250ms)
  expect row_through(tab, across_stem).has("#ffe97a")
}

// The left of the sky, where no trick's fern reaches.
fn is_sky_decorated(tab: BrowserTab) -> Bool {
  any row in 0..24 { color(tab, Pixel { x: 95, y: 150 + 12 * row }) != "clear" }
}

test "a win fills the sky with a party, until she starts over" {
  tab = open_trick()
  tab.click("Trick 5")
  wait(250ms)
  expect not is_sky_decorated(tab)
  press_all(tab, "up up up p up p")
  wait(2s)
  expect is_sky_decorated(tab)
  tab.click("Start over")
  wait(250ms)
  expect not is_sky_decorated(tab)
}

// Halfway between the first of these that's true and the last.
fn middle_of(row: [Bool]) -> F64 {
  first = row.find(true) else panic("the row has none")
  F64(first + (row.find_last_where(it => it) else first)) / 2.0
}

test "her outline and the aim's halo sway with her fern, whether it's curled up or open" {
  set_time_limit(120s)
  tab = open_workshop()
  tab.set_reduced_motion(false)
  tab.click("Peg, 8 left")
  (x, y) = bud_place(tab, Site { place: :middle, bud: 11 })
  press_all(tab, each("up", "up k"))
  wait(11750ms)
  var middles = List<F64>()

  // The breeze goes from one side to the other in this time.
  for _ in 0..2 {
    wait(3500ms)
    row = List.filled_by(70, i => tab.color_at(css("#fern"), x - 62.0 + F64(i), y - 12.0))
    halo = middle_of(row.map(it => it.a > 50 and it.r > it.g + 10))
    stem = middle_of(row.map(it => it.a > 50 and it.g > it.r + 20))
    expect (halo - stem).abs() <= 1.5
    middles.push(stem)
  }

  expect (middles[0] - middles[1]).abs() > 6.0
}

test "the buttons don't hide the fern's foot in a low window" {
  tab = open_page()
  tab.resize(932, 430)
  wait(500ms)
  edge = min(tab.bounding_box(css(".dock")).y, tab.bounding_box(css("#fern")).height - 1.0)
  expect not row_through(tab, Pixel { x: 290, y: edge.to_int_clamped(0, 430) }).has("#a07cf5")
}

fn largest_room() -> Bounds {
  pose.room_for(Outline(plant_of(largest_shape())).fullest, ground)
}

test "the buttons are on the screen, and beside the stage or below the fern's foot, in any window" {
  set_time_limit(120s)
  tab = open_page()
  rooms = [0, 1, 2]
    .map(number => garden.grow(number))
    .map(plant => pose.room_for(pose.open_pose(plant), ground))
  for width in [360, 600, 896, 897, 932, 992, 993, 1024, 1200, 1920] {
    for height in [340, 430, 512, 513, 600, 1080] {
      tab.resize(width, height)
      (stage, dock) = (tab.bounding_box(css("#fern")), tab.bounding_box(css(".dock")))
      expect dock.y + dock.height <= F64(height) + 0.5
      if not dock.overlaps(stage) { continue }
      for room in rooms + [largest_room()] {
        fitted = Camera(room, stage.width, stage.height)
        expect fitted.spot_at(0.0, dock.y - stage.y).y > 0.0
      }
    }
  }
}

fn is_on_screen(tab: BrowserTab, selector: Str, width: Int, height: Int) -> Bool {
  tab.bounding_boxes(css(selector)).all(box => {
    0.0 <= box.x <= F64(width) - box.width + 0.5 and 0.0 <= box.y <= F64(height) - box.height + 0.5
  })
}

test "a phone shows a large fern, its buttons and any riddle together" {
  set_time_limit(120s)
  (width, height) = each((800, 380), (390, 664))
  tab = open_phone(width, height)
  (stage, dock) = (tab.bounding_box(css("#fern")), tab.bounding_box(css(".dock")))
  expect stage.width >= 390.0 and stage.height >= 360.0 and dock.height < F64(height) / 5.0
  expect is_on_screen(tab, "#fern, .dock button, [role=tab]", width, height)

  tab.click("Tricks")
  for number in 1..=7 {
    tab.click("Trick {number}")
    expect is_on_screen(tab, "#fern, .picker, .lead", width, height)
    expect not tab.bounding_box(css(".lead")).overlaps(dock)
  }

  tab.click("My ferns")
  expect is_on_screen(tab, "#fern, .bench button", width, height)
  expect not tab.bounding_box(css(".bench")).overlaps(dock)
  expect not tab.overflows_horizontally(css("html, aside, .dock"))
}

test "the largest fern is all in view when it's fully open, however it sways" {
  (width, height) = each((928.0, 800.0), (480.0, 380.0), (390.0, 368.0))
  view = Camera(largest_room(), width, height).in_view()
  var play = play_with(Fern(plant_of(largest_shape())))
  var motion = Motion(play.fern)
  for _ in 0..160 {
    play.advance(0.1, true)
    motion.follow(play.fern, 0.1, true)
    for tube in pose.pose(play.fern.plant, motion.stances(play.fern, false)) {
      // The feathers at a tip are twice as long as the tube is wide.
      end = tube.tip().ahead(2.0 * tube.width)
      expect view.left < end.x < view.right and view.top < end.y < view.bottom
    }
  }

  expect play.fern.air.sum() == 1920
}

test "on a phone, the moon is clear of the mute button" {
  set_time_limit(120s)
  (width, height) = each((390, 664), (800, 380))
  tab = open_page()
  tab.resize(width, height)
  mute = tab.bounding_box("Mute")
  for choice in ["Garden", "Tricks", "My ferns", "Grow a stem"] {
    tab.click(choice)
    wait(250ms)

    // This row goes through the middle of the moon, to within a few pixels.
    y = (tab.bounding_box(css("#fern")).height - 70.0) * 0.18
    is_moon = List.filled_by(24, i => {
      tab.color_at(css("#scenery"), mute.x - 48.0 + 4.0 * F64(i), y).r > 220
    })

    expect is_moon[..11].count(it => it) >= 5 and not is_moon[11..].has(true)
  }
}
