import test_tabs { BrowserTab, css, wait }
import ../driving {
  fern_keys, gauges, grow, open_workshop, picture_has_pink, press_all, reopen_workshop, seals,
}

with test_tabs

fn names(tab: BrowserTab) -> List<Text> { tab.texts(css(".shelf button")) }

// The page's clock stands still between steps, and it's what puts the shelf in order.
fn start_fern(tab: BrowserTab, name: Str) {
  wait(10ms)
  tab.click("New fern")
  tab.type("Name", name)
}

test "each fern keeps its own shape and pose, and the tab opens on the one that she last used" {
  tab = open_workshop()
  press_all(tab, "up k")
  wait(2s)
  tab.press("p")
  (first_gauges, first_saved) = (gauges(tab), tab.stored(:local, fern_keys(tab)[0]))

  start_fern(tab, "Second")
  expect gauges(tab) == "green 0 / 40" and seals(tab).is_empty()
  grow(tab, "small", "blue", 7)
  tab.click("Start over")
  start_fern(tab, " ")
  expect names(tab) == ["Fern 1", "Second", "No name"]
  expect tab.stored(:local, fern_keys(tab)[0]) == first_saved

  tab.click("Second")
  reopen_workshop(tab)
  expect tab.value("Name") == "Second" and gauges(tab) == "green 0 / 40, blue 0 / 18"
  tab.click("Fern 1")
  expect gauges(tab) == first_gauges and seals(tab) == ["10 units", "main stem"]
}

test "a ninth fern is refused, and throwing one away asks first and makes room" {
  tab = open_workshop()
  for number in 2..=8 { start_fern(tab, "F{number}") }
  tab.click("New fern")
  expect tab.is_visible("Your shelf is full, with eight ferns. Throw one away to make room.")
  expect names(tab).size == 8 and fern_keys(tab).size == 8

  for step in ["F3", "Throw away", "Keep it"] { tab.click(step) }
  expect names(tab).size == 8
  for step in ["Throw away", "Throw it away"] { tab.click(step) }
  start_fern(tab, "F9")
  reopen_workshop(tab)
  expect names(tab) == ["Fern 1", "F2", "F4", "F5", "F6", "F7", "F8", "F9"]
}

test "throwing the only fern away leaves a new one, in both tabs" {
  (first, second) = (open_workshop(), open_workshop())
  grow(first, "small", "blue", 7)
  for step in ["Throw away", "Throw it away"] { first.click(step) }
  wait(250ms)
  expect second.is_visible("That fern was thrown away in another tab.")
  for tab in [first, second] { expect gauges(tab) == "green 0 / 40" }
}

test "a fern's picture follows what she builds" {
  tab = open_workshop()
  expect not picture_has_pink(tab)
  press_all(tab, "up 5 c")
  expect picture_has_pink(tab)
}

test "two tabs keep each other's ferns, and one that breaks a rule spoils nothing else" {
  (first, second) = (open_workshop(), open_workshop())
  first.store(:local, "tricks-done", `["hold"]`)
  start_fern(first, "Ann's")
  start_fern(second, "Bo's")
  grow(first, "small", "pink", 0)
  grow(second, "large", "blue", 5)
  second.close()
  reopen_workshop(first)
  expect names(first) == ["Fern 1", "Ann's", "Bo's"] and first.value("Name") == "Bo's"

  key = fern_keys(first)[2]
  altered = (first.stored(:local, key) else "").replace(`"air":[0,0,`, `"air":[0,1,`)
  first.store(:local, key, altered, is_heard: false)
  first.reload()
  notice = "We couldn't open “Bo's”, because what was saved is damaged."
  expect first.has_text(css(".toast"), notice)
  for step in ["My ferns", "Ann's"] { first.click(step) }
  expect names(first) == ["Fern 1", "Ann's"] and first.texts(css(".notice p")) == [notice]
  expect gauges(first) == "green 0 / 40, pink 0 / 18" and first.stored(:local, key) == altered

  for step in ["Clear it away", "Throw it away"] { first.click(step) }
  expect first.count(css(".notice")) == 0 and fern_keys(first).size == 2
  first.click("Tricks")
  expect first.is_visible("Trick 1, done")
}

test "a damaged fern whose name can't be read, and a fern with a blank name, are still spoken of" {
  tab = open_workshop()
  tab.store(:local, "fern/1", "\{", is_heard: false)
  tab.reload()
  expect tab.is_visible("We couldn't open one of your ferns, because what was saved is damaged.")
  tab.click("My ferns")
  tab.type("Name", " ")
  tab.click("Throw away")
  expect tab.is_visible("Throw away the fern with no name?")
}

test "a fern that another tab adds to a full shelf waits for room, and isn't lost" {
  tab = open_workshop()
  text = tab.stored(:local, fern_keys(tab)[0])
  for number in 2..=9 { tab.store(:local, "fern/{number}", text) }
  wait(250ms)
  expect names(tab).size == 8 and tab.is_visible("1 more fern is waiting for room on the shelf.")
  for step in ["Throw away", "Throw it away"] { tab.click(step) }
  expect names(tab).size == 8 and tab.count(css(".notice")) == 0
}
