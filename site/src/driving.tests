// Helpers that the page's tests share.
import test_tabs { BrowserTab, css, open_blank_tab, open_tab, role, wait }
import ./rules/shape { BudNumber, Place, Site, Stem, plant_of }
import ./scene/geometry { Camera, Spot }
import ./scene/outline { Outline }
import ./scene/pose
import ./views/stage

// A breath fills any fern of hers in eight seconds, and these pages draw a frame every 250ms.
pub const time_to_fill = 8s + 250ms

// The fern doesn't sway here, so a test can count on where each coil is.
pub fn open_page(browser: Str = "tab") -> BrowserTab {
  tab = open_tab("/", browser: browser)
  tab.resize(1100, 700)
  tab.set_frame_rate(4)
  tab.set_reduced_motion(true)
  tab.click("Start over")
  tab
}

// The page as a touch screen of this size first shows it.
pub fn open_phone(width: Int, height: Int) -> BrowserTab {
  tab = open_blank_tab()
  tab.add_touch_screen()
  tab.resize(width, height)
  tab.visit("/")
  tab.set_frame_rate(4)
  tab
}

pub fn readings(tab: BrowserTab) -> List<Text> { tab.texts(css(".gauges .reading")) }

pub data Level { air: Int, capacity: Int }

// The same as numbers, from the weakest spring to the stiffest.
pub fn levels(tab: BrowserTab) -> List<Level> {
  readings(tab).map(reading => {
    [air, capacity] = reading.split_text(" / ").filter_map(number => number.to_int())
      else panic("a gauge has two numbers")
    Level { air, capacity }
  })
}

pub fn is_blowing(tab: BrowserTab) -> Bool { tab.is_visible(css(".blow.held")) }

pub fn seals(tab: BrowserTab) -> List<Text> { tab.texts(css(".seals strong, .seals small")) }

pub fn click_at(tab: BrowserTab, x: F64, y: F64) {
  tab.point_at(css("#fern"), x, y)
  tab.pointer_down()
  tab.pointer_up()
}

pub fn tap_with(tab: BrowserTab, finger: Int, target: Str, x: F64, y: F64) {
  tab.finger_down(target, x, y, finger: finger)
  tab.finger_up(finger: finger)
}

// The fern's canvas is clear wherever the scenery shows through.
pub fn is_painted(tab: BrowserTab, x: F64, y: F64) -> Bool {
  tab.color_at(css("#fern"), x, y).a == 255
}

// Presses each of the keys, which are written with spaces between them.
pub fn press_all(tab: BrowserTab, names: Str) {
  for name in names.split(' ') { tab.press(name) }
}

pub fn open_workshop() -> BrowserTab {
  tab = open_page()
  tab.click("My ferns")
  wait(250ms)
  tab
}

// Where a bud's mark is on the canvas, in a fern that has just these stems.
pub fn bud_place(tab: BrowserTab, site: Site, stems: [Place] = [Place.middle]) -> (F64, F64) {
  outline = outline_of(stems)
  mark = outline.buds.first_where(it => it.site == site) else panic("there's no such bud")
  on_canvas(tab, outline, mark.center())
}

fn outline_of(stems: [Place]) -> Outline {
  Outline(plant_of(stems.map(place => Stem { place, spring: :green })))
}

fn on_canvas(tab: BrowserTab, outline: Outline, spot: Spot) -> (F64, F64) {
  box = tab.bounding_box(css("#fern"))
  camera = Camera(pose.room_for(outline.fullest, stage.ground), box.width, box.height)
  (camera.root_x + camera.zoom * spot.x, camera.root_y + camera.zoom * spot.y)
}

// This is for a fern that has only its first stem.
pub fn click_bud(tab: BrowserTab, bud: BudNumber) {
  (x, y) = bud_place(tab, Site { place: :middle, bud })
  click_at(tab, x, y)
}

pub fn grow(tab: BrowserTab, size: Str, color: Str, bud: BudNumber) {
  for choice in [size, color] { tab.click(role(:button, choice)) }
  click_bud(tab, bud)
}

// Each gauge, as in "green 0 / 40".
pub fn gauges(tab: BrowserTab) -> Text {
  (names, amounts) = (tab.texts(css(".gauges .name")), readings(tab))
  List.filled_by(names.size, i => "{names[i].lower_ascii()} {amounts[i]}").join(", ")
}

// Where the foot of the first stem is on the canvas, in a fern that has just these stems.
pub fn stem_place(tab: BrowserTab, stems: [Place] = [Place.middle]) -> (F64, F64) {
  outline = outline_of(stems)
  on_canvas(tab, outline, outline.fullest[0].at(-14.0))
}

pub fn click_stem(tab: BrowserTab, stems: [Place] = [Place.middle]) {
  (x, y) = stem_place(tab, stems)
  click_at(tab, x, y)
}

// Fills a green stem with a large yellow frond and a small pink one, and seals in those 108 units.
// It then grows an empty blue frond behind the peg, and returns before any air has moved into it.
pub fn build_and_seal(tab: BrowserTab) {
  grow(tab, "large", "yellow", 6)
  grow(tab, "small", "pink", 3)
  tab.press("k")
  wait(time_to_fill)
  tab.click("Peg, 8 left")
  click_stem(tab)
  tab.press("k")
  grow(tab, "medium", "blue", 9)
}

pub fn reopen_workshop(tab: BrowserTab) {
  tab.reload()
  tab.click("My ferns")
}

// The keys that her ferns are stored under, oldest first.
pub fn fern_keys(tab: BrowserTab) -> List<Text> {
  tab.stored_keys(:local).filter(key => key.starts_with("fern/")).sorted()
}

// This reads the top of her only fern's picture, on the shelf.
pub fn picture_has_pink(tab: BrowserTab) -> Bool {
  any x in 30..45 {
    seen = tab.color_at(css(".shelf canvas"), F64(x), 12.0)
    seen.a > 100 and seen.r > seen.g + 40
  }
}

// Leaves a full large frond pinched on the first bud, and the keys aimed at it. She's still
// blowing.
pub fn pinch_a_frond(tab: BrowserTab) {
  press_all(tab, "s up up g k")
  wait(time_to_fill)
  tab.press("p")
}

// What a screen reader was last told.
pub fn report(tab: BrowserTab) -> Text { tab.texts(css(".stage [role=status]")).join("") }
