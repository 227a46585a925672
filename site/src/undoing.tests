// Undo on the page: its button and keys, what it says, and when her steps are forgotten.
import test_tabs { BrowserTab, css, wait }
import ./driving {
  click_bud, gauges, grow, is_blowing, open_phone, open_workshop, picture_has_pink, press_all,
  reopen_workshop, report, seals, tap_with, time_to_fill,
}

with test_tabs

test "Undo takes back a snip, a paint and a grow, and says so" {
  tab = open_workshop()
  expect tab.is_disabled("Undo")
  grow(tab, "large", "yellow", 6)
  for choice in ["Paint", "blue"] { tab.click(choice) }
  for _ in 0..2 { click_bud(tab, 6) }
  tab.click("Snip")
  click_bud(tab, 6)

  for (shown, heard) in [
    ("green 0 / 40, blue 0 / 50", "Took back snipping off blue frond 1. 2 steps left."),
    ("yellow 0 / 50, green 0 / 40", "Took back painting yellow frond 1 blue. 1 step left."),
    ("green 0 / 40", "Took back growing yellow frond 1. 0 steps left."),
  ] {
    tab.click("Undo")
    expect gauges(tab) == shown and report(tab) == heard
  }

  expect tab.is_disabled("Undo")
}

// Leaves a large yellow frond on bud 1 and a small pink one on bud 6, both full, and the keys aimed
// at the yellow one. She's still blowing.
fn open_with_full_fronds() -> BrowserTab {
  tab = open_workshop()
  grow(tab, "large", "yellow", 0)
  grow(tab, "small", "pink", 5)
  press_all(tab, "escape up up k")
  wait(time_to_fill)
  tab
}

test "a frond comes back in mid-breath with its air, and its pin" {
  tab = open_with_full_fronds()
  tab.press("x")
  expect gauges(tab) == "green 40 / 40, pink 18 / 18"
  tab.press("z")
  expect gauges(tab) == "yellow 50 / 50, green 40 / 40, pink 18 / 18" and is_blowing(tab)

  for (key, spare) in [("h", 3), ("x", 4), ("z", 3), ("h", 4)] {
    tab.press(key)
    expect tab.is_visible("Pin, {spare} left")
  }

  expect report(tab) == "Patched yellow frond 1."
}

test "a stem comes back in its place, with its fronds" {
  tab = open_workshop()
  press_all(tab, "3 n 5 s s down g down g up up up")
  for _ in 0..12 { tab.press("up") }
  expect tab.texts(css(".offer")) == ["Chosen: left stem"]

  // A Z does nothing while she's being asked.
  press_all(tab, "x z")
  tab.click("Snip it")
  expect gauges(tab) == "green 0 / 40"
  tab.click("Undo")
  expect gauges(tab) == "green 0 / 40, blue 0 / 40, pink 0 / 36"
  expect report(tab) == "Took back snipping off left stem. 3 steps left."
}

test "a new stem takes a snipped one's place, and Undo gives that place back" {
  tab = open_workshop()
  press_all(tab, "3 n 5 n up x")
  expect gauges(tab) == "blue 0 / 40, pink 0 / 40"
  press_all(tab, "1 n")
  expect report(tab) == "Grew middle stem."
  expect gauges(tab) == "yellow 0 / 40, blue 0 / 40, pink 0 / 40"

  tab.click("Undo")
  expect gauges(tab) == "blue 0 / 40, pink 0 / 40"
  tab.click("Undo")
  expect gauges(tab) == "green 0 / 40, blue 0 / 40, pink 0 / 40"
  expect report(tab) == "Took back snipping off middle stem. 2 steps left."
}

test "undoing one frond leaves another's peg and air" {
  tab = open_with_full_fronds()
  press_all(tab, "p k")
  wait(4s)
  tab.click("Undo")
  expect gauges(tab) == "yellow 50 / 50, green 3 / 40"
  expect seals(tab) == ["50 units", "yellow frond 1"]

  // The next step is the pinched frond itself, which has to wait.
  tab.click("Undo")
  expect tab.is_visible(
    "Can't undo growing yellow frond 1 yet. That has a peg in it. Release the peg first."
  )
  expect gauges(tab) == "yellow 50 / 50, green 3 / 40"
  for choice in ["Release yellow frond 1", "Undo"] { tab.click(choice) }
  expect gauges(tab) == "green 3 / 40"
}

test "only the last twenty steps can be undone" {
  tab = open_workshop()
  press_all(tab, "up 4 c")
  for _ in 0..10 { press_all(tab, "3 c 5 c") }
  for _ in 0..20 { tab.click("Undo") }
  tab.press("z")
  expect gauges(tab) == "violet 0 / 40" and tab.is_disabled("Undo")
}

test "a frond comes back empty to a stem that has curled up, or has been pinched" {
  tab = open_with_full_fronds()
  press_all(tab, "x down p z")
  expect gauges(tab) == "yellow 0 / 50, green 40 / 40, pink 18 / 18"
  expect seals(tab) == ["58 units", "main stem"]
  expect tab.is_visible("It came back empty, since a peg is keeping its stem's air.")

  tab.press("p")
  wait(time_to_fill)
  press_all(tab, "up x k")
  wait(4s)
  tab.press("z")
  expect gauges(tab) == "yellow 0 / 50, green 0 / 40, pink 0 / 18"
}

test "a frond comes back without its pin if all four are in use" {
  tab = open_with_full_fronds()
  press_all(tab, "n n h x down h")
  for _ in 0..6 { tab.press("up") }
  tab.press("h")
  for steps in [7, 13] {
    for _ in 0..steps { tab.press("up") }
    tab.press("h")
  }

  expect tab.is_visible("Pin, 0 left")
  tab.press("z")
  expect gauges(tab) == "yellow 50 / 50, green 40 / 40, pink 18 / 98"
    and tab.is_visible("Pin, 0 left")
  expect tab.is_visible("It came back without 1 pin, since you had no more to spare.")
}

test "a stem's fronds get back only the pins that are spare, oldest first" {
  tab = open_workshop()
  press_all(tab, "s up up g up g up g 3 n")
  for _ in 0..10 { tab.press("up") }
  press_all(tab, "up g up g k")
  wait(time_to_fill)
  expect gauges(tab) == "yellow 150 / 150, green 40 / 40, blue 140 / 140"

  press_all(tab, "escape up up h up h up h escape up x")
  tab.click("Snip it")
  press_all(tab, "escape up h up h up h")
  expect tab.is_visible("Pin, 1 left")
  tab.click("Undo")
  expect tab.is_visible("Pin, 0 left")
  expect tab.is_visible("It came back without 2 pins, since you had no more to spare.")

  press_all(tab, "escape up")
  for offer in ["Patch yellow frond 1", "Prick yellow frond 2", "Prick yellow frond 3"] {
    tab.press("up")
    expect tab.texts(css(".offer")) == ["{offer}, middle stem"]
  }
}

test "a frond comes back behind a peg without its pin, so the sealed count stays" {
  tab = open_workshop()
  press_all(tab, "s up up g k")
  wait(time_to_fill)
  press_all(tab, "h x down p k")
  tab.click("Undo")
  told = tab.texts(css(".toast"))
  wait(10s)
  for _ in 0..2 {
    expect seals(tab) == ["40 units", "main stem"] and tab.is_visible("Pin, 4 left")
    expect gauges(tab) == "yellow 37 / 50, green 3 / 40"
    reopen_workshop(tab)
  }

  expect told.any(it => it.contains("It came back without 1 pin, since a peg kept it out."))
}

test "a frond comes back with its pin beside another that's pinched" {
  tab = open_with_full_fronds()
  press_all(tab, "h x up up up up up p")
  tab.click("Undo")
  expect tab.is_visible("Pin, 3 left") and tab.count(css(".toast")) == 0
  wait(4s)
  expect seals(tab) == ["18 units", "pink frond 2"]
  press_all(tab, "escape up up h")
  expect report(tab) == "Patched yellow frond 1."
}

test "a refusal, a tool, a name and Start over aren't steps, and leave hers to be undone" {
  tab = open_workshop()
  press_all(tab, "up up g g down x p h")
  tab.type("Name", "Toots")
  for choice in ["Start over", "Toots", "Undo"] { tab.click(choice) }
  expect gauges(tab) == "green 0 / 40" and tab.value("Name") == "Toots" and tab.is_disabled("Undo")
}

test "Z undoes one step, alone or with Ctrl or Cmd, however long it's held" {
  tab = open_workshop()
  press_all(tab, "up 1 c 3 c 4 c 5 c")
  tab.press("ctrl+z")
  expect gauges(tab) == "violet 0 / 40"
  press_all(tab, "meta+z ctrl+shift+z")
  expect gauges(tab) == "blue 0 / 40"
  tab.key_down("z")
  tab.key_repeat("z")
  expect gauges(tab) == "yellow 0 / 40"
}

test "the keys go on working when Undo is grayed under the focus" {
  tab = open_workshop()
  tab.press("n")
  tab.key_down("space")
  tab.click("Undo")
  tab.key_up("space")
  expect not is_blowing(tab)
  tab.press("n")
  expect gauges(tab) == "yellow 0 / 40, green 0 / 40"
}

test "Z undoes nothing in the garden or a trick, and leaving My ferns forgets her steps" {
  tab = open_workshop()
  tab.press("n")
  for mode in ["Garden", "Tricks"] {
    tab.click(mode)
    before = tab.screen()
    press_all(tab, "z ctrl+z")
    expect tab.screen() == before
  }

  tab.click("My ferns")
  expect gauges(tab) == "yellow 0 / 40, green 0 / 40" and tab.is_disabled("Undo")
}

test "on a phone, a second finger presses Undo while the first is blowing" {
  (width, height) = each((390, 664), (800, 380))
  tab = open_phone(width, height)
  for choice in ["My ferns", "Grow a stem", "Grow a stem"] { tab.tap(choice) }
  undo = tab.bounding_box("Undo")
  expect undo.x + undo.width <= F64(width) and undo.y + undo.height <= F64(height)
  expect not tab.overflows_horizontally(css(".crafts button"))

  tab.finger_down("Hold to blow", 20.0, 20.0)
  tap_with(tab, 2, "Undo", 20.0, 20.0)
  expect gauges(tab) == "yellow 0 / 40, green 0 / 40" and is_blowing(tab)
}

test "an undo is saved at once, and a reload or another fern forgets her steps" {
  tab = open_workshop()
  press_all(tab, "up up g down down 5 g")
  expect picture_has_pink(tab)
  tab.press("z")
  reopen_workshop(tab)
  expect gauges(tab) == "yellow 0 / 34, green 0 / 40" and not picture_has_pink(tab)
  expect tab.is_disabled("Undo")

  grow(tab, "small", "blue", 7)
  expect not tab.is_disabled("Undo")
  for choice in ["New fern", "Fern 1"] {
    tab.click(choice)
    expect tab.is_disabled("Undo")
  }
}

test "her steps go with a fern that's thrown away" {
  tab = open_workshop()
  for choice in ["Grow a stem", "Throw away", "Throw it away"] { tab.click(choice) }
  expect gauges(tab) == "green 0 / 40" and tab.is_disabled("Undo")
}
