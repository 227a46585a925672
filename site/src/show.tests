import random
import test_tabs { BrowserTab, css, wait }
import ./driving { is_blowing, open_page, press_all, readings, seals }

with test_tabs

fn heading(tab: BrowserTab) -> Text { tab.texts(css(".notes h2")).join("") }

fn goals_met(tab: BrowserTab) -> List<Text> { tab.texts(css(".goals .met .wish")) }

fn tricks_done(tab: BrowserTab) -> List<Text> { tab.texts(css(".picker .done")) }

// This wins the fifth trick within two seconds.
fn begin_the_handover(tab: BrowserTab) {
  tab.click("Tricks")
  tab.click("Trick 5")
  press_all(tab, "up up up p up p")
}

fn pinch_the_starred_frond(tab: BrowserTab) {
  tab.click("Tricks")
  tab.press("k")
  wait(5s)
  press_all(tab, "up up up p")
}

test "the page opens with two fronds pinched, and Start over frees them" {
  tab = open_page()
  expect seals(tab).is_empty()
  tab.reload()
  expect seals(tab)
    == ["66 units", "blue frond 2, middle stem", "54 units", "blue frond 5, middle stem"]
}

test "a trick is won once the fern holds its pose alone, and is remembered" {
  tab = open_page()
  pinch_the_starred_frond(tab)
  expect goals_met(tab) == ["green frond 2 open"] and not tab.is_visible("Ta-da!")
  tab.press("k")
  wait(3s)
  expect goals_met(tab) == ["green frond 1 asleep", "green frond 2 open", "green frond 3 asleep"]
  expect readings(tab) == ["50 / 150", "8 / 20"] and tab.is_visible("Ta-da!")

  tab.click("Next trick")
  expect heading(tab) == "Weakest first" and not tab.is_visible("Ta-da!")
  tab.reload()
  tab.click("Tricks")
  expect heading(tab) == "Weakest first" and tab.is_visible("Trick 1, done")
}

test "the last trick to be won leads back to the garden" {
  tab = open_page()
  tab.store(
    :local,
    "tricks-done",
    `["weakest","tremble","doorstop","handover","drain","finale","unknown"]`,
  )
  pinch_the_starred_frond(tab)
  tab.press("k")
  wait(3s)
  tab.click("Back to the garden")
  expect heading(tab) == "Lady fern"
}

test "progress that the first version saved still opens, and is added to" {
  tab = open_page()
  tab.store(:local, "tricks-done", `["finale","hold","unknown","weakest"]`)
  tab.reload()
  tab.click("Tricks")
  expect tricks_done(tab) == ["1", "2", "7"] and heading(tab) == "All of a tremble"

  begin_the_handover(tab)
  wait(2s)
  expect tab.stored(:local, "tricks-done") == `["finale","hold","unknown","weakest","handover"]`
}

test "saved text that can't be read is set aside, and doesn't stop a win being saved" {
  tab = open_page()
  tab.store(:local, "tricks-done", `["hold",`)
  tab.reload()
  begin_the_handover(tab)
  wait(2s)
  expect tab.stored(:local, "tricks-done") == `["handover"]`
  expect tab.stored(:local, "tricks-done.unread") == `["hold",`
}

test "two tabs that play at once keep each other's wins" {
  set_time_limit(120s)
  (first, second) = (open_page(), open_page())
  pinch_the_starred_frond(first)
  first.press("k")
  begin_the_handover(second)
  wait(3s)
  expect tricks_done(first) == ["1", "5"] and tricks_done(second) == ["1", "5"]
}

test "a win keeps one from another tab that this one hasn't heard of yet" {
  tab = open_page()
  begin_the_handover(tab)
  tab.store(:local, "tricks-done", `["drain"]`, is_heard: false)
  wait(2s)
  expect tricks_done(tab) == ["5", "6"]
}

test "nothing blows in the trick that has no breath, and its sealed count never changes" {
  tab = open_page()
  tab.click("Tricks")
  tab.key_down("space")
  tab.click("Trick 5")
  tab.press("k")
  expect not is_blowing(tab) and tab.is_disabled("Hold to blow")
  expect readings(tab) == ["25 / 75", "0 / 50", "50 / 50", "50 / 50"]
  expect seals(tab).has("125 units")

  press_all(tab, "up up up p up p")
  wait(2s)
  expect readings(tab) == ["25 / 75", "50 / 50", "0 / 50", "50 / 50"]
  expect seals(tab).has("125 units") and tab.is_visible("Ta-da!")
}

test "a new fern drops the pegs, the aim and the steady breath of the last" {
  tab = open_page()
  press_all(tab, "k up down p")
  expect tab.is_visible("Release right stem")
  tab.click("Garden")
  expect seals(tab) == ["0 units", "right stem"]
  tab.click("Tricks")
  wait(1s)
  expect seals(tab).is_empty() and not is_blowing(tab) and tab.count(css(".offer span")) == 0
}

test "Grow another goes through the species" {
  tab = open_page()
  for name in ["Firework fern", "Harlequin fern", "Lady fern"] {
    tab.click("Grow another")
    expect heading(tab) == name
  }
}

test "a hint isn't left open for the next trick" {
  tab = open_page()
  tab.click("Tricks")
  tab.click("Hint")
  expect tab.is_visible(css(".hint"))
  tab.click("Trick 2")
  expect not tab.is_visible(css(".hint"))
}

test "a slip onto the Left key doesn't lose a trick that's half done" {
  tab = open_page()
  pinch_the_starred_frond(tab)
  press_all(tab, "left right")
  expect seals(tab) == ["50 units", "green frond 2"]
}

// Everything that the panel says about the fern.
fn pose_of(tab: BrowserTab) -> List<Text> { [heading(tab)] + readings(tab) + seals(tab) }

test "each tab keeps its pose through anything that doesn't ask for a new fern" {
  set_time_limit(120s)
  tab = open_page()
  tab.reload()
  wait(1s)
  garden_pose = pose_of(tab)
  tab.click("Tricks")
  tab.click("Trick 5")
  press_all(tab, "up up up p")
  trick_pose = pose_of(tab)

  var rng = random.new(1)
  for _ in 0..40 {
    match rng.below(6) {
      0 => tab.click("Tricks")
      1 => tab.click("Garden")
      2 => tab.press_in("Tricks", "left")
      3 => press_all(tab, "? escape")
      4 => {
        tab.hide()
        tab.show()
      }
      else => wait(1s)
    }

    expect pose_of(tab) == (if tab.is_visible(css(".picker")) { trick_pose } else { garden_pose })
  }
}

test "a trick that was left keeps its own rule on blowing, and its applause" {
  tab = open_page()
  begin_the_handover(tab)
  wait(2s)
  tab.click("Garden")
  wait(1s)
  expect tab.is_enabled("Hold to blow") and not tab.is_visible("Ta-da!")
  tab.click("Tricks")
  wait(1s)
  expect tab.is_disabled("Hold to blow") and tab.is_visible("Ta-da!")
}

test "the fifth trick says when too much air has gone, but not once it has been won" {
  notice = "Too much air has gone to win this one."
  tab = open_page()
  for step in ["Tricks", "Trick 5"] { tab.click(step) }
  wait(1s)
  expect not tab.has_text(css("main"), notice)
  tab.click("Release main stem")
  wait(250ms)
  expect tab.has_text(css("main"), notice)

  tab.click("Try again")
  expect not tab.has_text(css("main"), notice)
  press_all(tab, "up up up p up p")
  wait(2s)
  for step in ["Release pink frond 2", "Release main stem"] { tab.click(step) }
  wait(1s)
  expect tab.is_visible("Ta-da!") and not tab.has_text(css("main"), notice)
}
