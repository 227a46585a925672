import json
import random
import test_tabs { BrowserTab, css, role, wait }
import ./driving {
  bud_place, fern_keys, gauges, is_blowing, open_page, open_workshop, press_all, seals,
  time_to_fill,
}
import ./rules/fern { Fern }
import ./rules/keepsake { Keepsake }
import ./rules/samples { full_fern }
import ./rules/shape { Frond, Site, Stem, coil_at, name_at, plant_of }
import ./scene/outline { Outline }

with test_tabs

test "the keys alone can pinch a frond and prick it" {
  tab = open_page()
  tab.press("k")
  wait(3s)
  press_all(tab, "up up up down p")
  expect seals(tab) == ["66 units", "blue frond 1, middle stem"]
  expect not tab.is_visible("with a pinhole")

  // Half of the frond is 9 units, and has 8 leaflets of 3.
  press_all(tab, "k h")
  wait(3s)
  expect seals(tab) == ["33 units", "blue frond 1, middle stem"]
  expect tab.is_visible("with a pinhole")
}

test "a key that's held down pinches only once" {
  tab = open_page()
  tab.press("up")
  tab.key_down("p")
  tab.key_repeat("p")
  expect seals(tab) == ["0 units", "middle stem"]
}

test "a chosen coil can't be pinched once it has rolled out of reach" {
  tab = open_page()
  tab.press("k")
  wait(1s)
  press_all(tab, "up up k")
  expect tab.is_visible("Pinch blue frond 1, middle stem")
  wait(2s)
  tab.press("p")
  expect seals(tab).is_empty() and not tab.is_visible("Pinch blue frond 1, middle stem")
}

test "the page says so when the pins run out" {
  tab = open_page()
  tab.press("k")
  wait(3s)
  for _ in 0..5 { press_all(tab, "up h") }
  expect tab.is_visible("Pin, 0 left") and tab.is_visible("You have no pin to spare.")
}

test "a pinhole can be patched after its frond has been wound up again" {
  tab = open_page()
  tab.press("k")
  wait(1s)
  press_all(tab, "up up h k escape")
  wait(2s)
  expect tab.is_visible("Pin, 3 left")

  press_all(tab, "up up")
  expect tab.texts(css(".offer")) == ["Patch blue frond 1, middle stem"]
  tab.press("p")
  expect seals(tab).is_empty() and tab.is_visible("That coil is still wound up inside its stem.")
  tab.press("h")
  expect tab.is_visible("Pin, 4 left")
}

test "Space doesn't press the button that has the focus" {
  tab = open_page()
  tab.click("Keep blowing")
  tab.press("space")
  expect is_blowing(tab)
  tab.click("Keep blowing")
  expect not is_blowing(tab)
}

test "the help stays open when a Space that was blowing is let go, and the next one closes it" {
  tab = open_page()
  tab.key_down("space")
  tab.click("How it works")
  tab.key_repeat("space")
  tab.key_up("space")
  expect tab.is_visible(role(:dialog))
  tab.press_in("Back to the fern", "space")
  expect not tab.is_visible(role(:dialog))
}

test "a key that holds the breath presses no button, wherever a click moves the focus" {
  set_time_limit(120s)
  key = each("space", "enter")
  tab = open_page()
  for box in tab.bounding_boxes(css("button:not(.blow)")) {
    tab.click("Garden")
    tab.focus("Hold to blow")
    tab.key_down(key)
    tab.point_at(css("main"), box.x + box.width / 2.0, box.y + box.height / 2.0)
    tab.pointer_down()
    tab.pointer_up()
    after_click = tab.screen()

    tab.key_repeat(key)
    tab.key_up(key)
    expect tab.screen() == after_click
    tab.press("escape")
  }
}

// Grow is picked, and the mouse is by the blue frond's bud, but nearer to the yellow frond's tube.
fn open_with_mouse_between_fronds(keys: Str) -> BrowserTab {
  tab = open_workshop()
  tab.resize(1280, 800)
  press_all(tab, "s up up up g up up 3 g 4 {keys}")
  wait(time_to_fill)
  tab.point_at(css("#fern"), 502.0, 352.0)
  expect tab.texts(css(".offer")) == ["Chosen: blue frond 2"]
  tab
}

test "X and C act on the frond that the mouse has chosen, with Grow picked" {
  (key, left) =
    each(("x", "yellow 0 / 50, green 0 / 40"), ("c", "yellow 0 / 50, green 0 / 40, violet 0 / 50"))
  tab = open_with_mouse_between_fronds("escape")
  tab.press(key)
  expect gauges(tab) == left
}

test "P and H act on the frond that the mouse has chosen, with Grow picked" {
  (key, pinched, left) = each(
    ("p", "50 units, blue frond 2", "yellow 50 / 50, green 40 / 40, blue 50 / 50"),
    ("h", "", "yellow 50 / 50, green 40 / 40, blue 32 / 50"),
  )
  tab = open_with_mouse_between_fronds("k")
  tab.press(key)

  // A pinhole in this fern lets out three units a second.
  wait(6s)
  expect seals(tab).join(", ") == pinched and gauges(tab) == left
}

test "X snips nothing with the halo on an empty bud, though a frond is within reach" {
  tab = open_workshop()
  press_all(tab, "s up up up g")
  (x, y) = bud_place(tab, Site { place: :middle, bud: 3 })
  tab.point_at(css("#fern"), x, y + 8.0)
  expect tab.texts(css(".offer")) == ["Grow a large yellow frond on bud 4"]
  tab.press("x")
  expect gauges(tab) == "yellow 0 / 50, green 0 / 40"
  expect tab.texts(css(".offer")) == ["Snip yellow frond 1"]
}

// The peg on the top frond holds the stem open, so that every frond can be pinched or pricked.
fn propped_fern() -> Keepsake {
  fronds = [0, 1, 3, 4, 5, 8, 11].map(bud => Frond { bud, size: :large, spring: :blue })
  var fern = full_fern(plant_of([Stem { place: :middle, spring: :green, fronds }]))
  fern.pinch(coil_at(fern.plant, Site { place: :middle, bud: 11 }) else panic("it was grown"))
  Keepsake("Propped", fern)
}

// The color of what grows there, and whether it has a peg and a pin.
fn part_at(fern: Fern, site: Site) -> (Spring, Bool, Bool)? {
  id = try coil_at(fern.plant, site)
  (fern.plant.coils[id].spring, fern.pegs.has(id), fern.holes.has(id))
}

fn saved_fern(tab: BrowserTab, key: Str) -> Fern {
  json.try_decode<Keepsake>(tab.stored(:local, key) else "")?.fern() else panic("it should open")
}

test "wherever the mouse is, and whichever tool is picked, a key changes just the chosen part" {
  set_time_limit(120s)
  tool = each("Grow", "Paint", "Snip", "Peg, 7 left", "Pin, 4 left")
  tab = open_workshop()
  (key, kept) = (fern_keys(tab)[0], json.encode(propped_fern()))
  var dice = random.new(4)
  for turn in 0..25 {
    tab.store(:local, key, kept)
    wait(250ms)
    tab.click(tool)
    (x, y) = bud_place(tab, Site { place: :middle, bud: dice.below(12) })
    tab.point_at(css("#fern"), x + 70.0 * (dice.float() - 0.5), y + 40.0 * (dice.float() - 0.5))
    (before, offer) = (saved_fern(tab, key), tab.texts(css(".offer")).join(""))
    sites = Outline(before.plant).sites()
    chosen = sites.filter(site => "{offer} ".contains(" {name_at(before.plant, site)} "))
    pressed = ["g", "c", "x", "p", "h"][turn % 5]
    tab.press(pressed)

    after = saved_fern(tab, key)
    expect sites.filter(site => part_at(after, site) != part_at(before, site))
      == chosen.filter(site => match (pressed, part_at(before, site)) {
        ("g", part) => part is none
        ("x", some((_, has_peg, _))) => site.bud is not none and not has_peg
        (_, part) => part is not none
      })
  }
}
