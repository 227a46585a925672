// What has the halo, and that a key acts on just that.
import json
import random
import test_tabs { BrowserTab, css, wait }
import ./driving {
  bud_place, fern_keys, gauges, open_page, open_workshop, press_all, seals, time_to_fill,
}
import ./rules/fern { Fern }
import ./rules/keepsake { Keepsake }
import ./rules/plant { Spring }
import ./rules/samples { full_fern }
import ./rules/shape { Frond, Stem, name_at, plant_of }
import ./scene/outline { Outline }

with test_tabs

test "a chosen coil can't be pinched once it has rolled out of reach" {
  tab = open_page()
  tab.press("k")
  wait(1s)
  press_all(tab, "up up k")
  expect tab.is_visible("Pinch blue frond 1, middle stem")
  wait(2s)
  tab.press("p")
  expect seals(tab).is_empty() and not tab.is_visible("Pinch blue frond 1, middle stem")
}

// Grow is picked, and the mouse is by the blue frond's bud, but nearer to the yellow frond's tube.
fn open_with_mouse_between_fronds(keys: Str) -> BrowserTab {
  tab = open_workshop()
  tab.resize(1280, 800)
  press_all(tab, "s up up up g up up 3 g 4 {keys}")
  wait(time_to_fill)
  tab.point_at(css("#fern"), 502.0, 352.0)
  expect tab.texts(css(".offer")) == ["Chosen: blue frond 2"]
  tab
}

test "X and C act on the frond that the mouse has chosen, with Grow picked" {
  (key, left) =
    each(("x", "yellow 0 / 50, green 0 / 40"), ("c", "yellow 0 / 50, green 0 / 40, violet 0 / 50"))
  tab = open_with_mouse_between_fronds("escape")
  tab.press(key)
  expect gauges(tab) == left
}

test "P and H act on the frond that the mouse has chosen, with Grow picked" {
  (key, pinched, left) = each(
    ("p", "50 units, blue frond 2", "yellow 50 / 50, green 40 / 40, blue 50 / 50"),
    ("h", "", "yellow 50 / 50, green 40 / 40, blue 32 / 50"),
  )
  tab = open_with_mouse_between_fronds("k")
  tab.press(key)

  // A pinhole in this fern lets out three units a second.
  wait(6s)
  expect seals(tab).join(", ") == pinched and gauges(tab) == left
}

test "X snips nothing with the halo on an empty bud, though a frond is within reach" {
  tab = open_workshop()
  press_all(tab, "s up up up g")
  (x, y) = bud_place(tab, Site { place: :middle, bud: 3 })
  tab.point_at(css("#fern"), x, y + 8.0)
  expect tab.texts(css(".offer")) == ["Grow a large yellow frond on bud 4"]
  tab.press("x")
  expect gauges(tab) == "yellow 0 / 50, green 0 / 40"
  expect tab.texts(css(".offer")) == ["Snip yellow frond 1"]
}

// The peg on the top frond holds the stem open, so that every frond can be pinched or pricked.
fn propped_fern() -> Keepsake {
  fronds = [0, 1, 3, 4, 5, 8, 11].map(bud => Frond { bud, size: :large, spring: :blue })
  var fern = full_fern(plant_of([Stem { place: :middle, spring: :green, fronds }]))
  fern.pinch(coil_at(fern.plant, Site { place: :middle, bud: 11 }) else panic("it was grown"))
  Keepsake("Propped", fern)
}

// The color of what grows there, and whether it has a peg and a pin.
fn part_at(fern: Fern, site: Site) -> (Spring, Bool, Bool)? {
  id = try coil_at(fern.plant, site)
  (fern.plant.coils[id].spring, fern.pegs.has(id), fern.holes.has(id))
}

fn saved_fern(tab: BrowserTab, key: Str) -> Fern {
  json.try_decode<Keepsake>(tab.stored(:local, key) else "")?.fern() else panic("it should open")
}

test "wherever the mouse is, and whichever tool is picked, a key changes just the chosen part" {
  set_time_limit(120s)
  tool = each("Grow", "Paint", "Snip", "Peg, 7 left", "Pin, 4 left")
  tab = open_workshop()
  (key, kept) = (fern_keys(tab)[0], json.encode(propped_fern()))
  var dice = random.new(4)
  for turn in 0..25 {
    tab.store(:local, key, kept)
    wait(250ms)
    tab.click(tool)
    (x, y) = bud_place(tab, Site { place: :middle, bud: dice.below(12) })
    tab.point_at(css("#fern"), x + 70.0 * (dice.float() - 0.5), y + 40.0 * (dice.float() - 0.5))
    (before, offer) = (saved_fern(tab, key), tab.texts(css(".offer")).join(""))
    sites = Outline(before.plant).sites()
    offered = sites.filter(site => "{offer} ".contains(" {name_at(before.plant, site)} "))
    pressed = ["g", "c", "x", "p", "h"][turn % 5]
    tab.press(pressed)

    after = saved_fern(tab, key)
    expect sites.filter(site => part_at(after, site) != part_at(before, site))
      == offered.filter(site => match (pressed, part_at(before, site)) {
        ("g", part) => part is none
        ("x", some((_, has_peg, _))) => site.bud is not none and not has_peg
        (_, part) => part is not none
      })
  }
}
