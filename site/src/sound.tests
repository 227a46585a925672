import test_tabs { BrowserTab, wait }
import ./driving { open_page, open_workshop, press_all }

type FakeSpeaker {}

FakeSpeaker is Speaker {
  fn toot(self, _hertz: Int, _delay: F64) {}
}

with test_tabs, Speaker = FakeSpeaker {}

fn notes() -> List<Int> { Speaker.toot.calls.map(call => call.args.hertz) }

fn blow_for(tab: BrowserTab, time: Duration) {
  tab.press("k")
  wait(time)
  tab.press("k")
}

test "her colors make a tune, from the weakest spring's high note down" {
  tab = open_workshop()
  press_all(tab, "up up 5 g up 1 g up 3 g")
  blow_for(tab, 9s)
  expect notes() == [659, 523, 392]
}

test "building, and coming back to a fern, don't toot for a frond that was full already" {
  tab = open_workshop()
  press_all(tab, "up up up g")
  blow_for(tab, 9s)
  press_all(tab, "p 2 c down g")
  wait(500ms)
  for mode in ["Garden", "My ferns"] { tab.click(mode) }
  wait(500ms)
  expect notes() == [659]
}

test "the garden and the tricks toot too, unless they're muted, which is remembered" {
  tab = open_page()
  mode = each("Garden", "Tricks")
  tab.click("Mute")
  tab.reload()
  expect tab.attribute("Mute", "aria-pressed") == "true"
  for step in [mode, "Start over"] { tab.click(step) }
  blow_for(tab, 5s)
  expect notes().is_empty()

  tab.press("m")
  tab.click("Start over")
  blow_for(tab, 5s)
  expect not notes().is_empty() and tab.attribute("Mute", "aria-pressed") == "false"
}

test "a win has a fanfare, just once" {
  tab = open_page()
  for step in ["Tricks", "Trick 5"] { tab.click(step) }
  press_all(tab, "up up up p up p")
  wait(2s)
  for mode in ["Garden", "Tricks"] { tab.click(mode) }
  wait(1s)
  expect notes() == [587, 392, 440, 523, 587, 659, 523, 659] and tab.is_visible("Ta-da!")
}
