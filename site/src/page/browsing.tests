// Opens the page, works it and reads it back, for app.tests and the other tests in this folder.
import shading { Rgb, rgb }
import test_tabs { BrowserTab, css, open_blank_tab, wait }

pub const outlet_names = ["bank toe", "fence post", "molehill", "old stump"]

// Drawing in software is slow, so it's off except just before a look. In this window a cell is five
// pixels, which is enough to tell small things by their colors.
pub fn open_valley(has_touch: Bool = false) -> BrowserTab {
  tab = open_blank_tab()
  tab.add_gpu()
  if has_touch { tab.add_touch_screen() }
  tab.resize(900, 542)
  tab.set_frame_rate(5)
  tab.visit("/")
  tab.set_gpu_drawing(false)
  wait(600ms)
  tab
}

// The courses run from the toe outward.
pub fn press_rings(tab: BrowserTab, courses: [Int]) {
  for at, count in courses {
    for _ in 0..count { tab.click("Ring the {outlet_names[at]}") }
  }
}

pub fn open_first_night(toe_courses: Int, has_touch: Bool = false) -> BrowserTab {
  tab = open_valley(has_touch: has_touch)
  press_rings(tab, [toe_courses])
  tab.click("Hurry")
  wait(21s)
  tab.click("Pause")
  tab
}

pub const bag_figures = "#bags strong, #bags small"

pub fn figure(tab: BrowserTab, selector: Str) -> Int {
  tab.texts(css(selector))
    .sum(text => text.cut(' ').0.to_int() else panic("it starts with a number"))
}

pub fn ways_on(tab: BrowserTab) -> List<Text> { tab.texts(css(".story .row > button")) }

// Where a place in the cross-section is in the window. It's 180 cells wide, and the 62 from 22 down
// to -40 are in the middle of the room. This checks the camera, so it mustn't share the camera's
// code.
pub fn on_screen(tab: BrowserTab, x: F64, y: F64) -> (F64, F64) {
  room = tab.bounding_box(css(".room"))
  cell = min(room.width / 180.0, room.height / 62.0)
  (room.x + room.width / 2.0 + (x - 90.0) * cell, room.y + room.height / 2.0 - (y + 9.0) * cell)
}

pub fn point_at(tab: BrowserTab, x: F64, y: F64) {
  (across, down) = on_screen(tab, x, y)
  tab.point_at(css("canvas"), across, down)
}

pub fn click_at(tab: BrowserTab, x: F64, y: F64) {
  point_at(tab, x, y)
  tab.pointer_down()
  tab.pointer_up()
}

pub fn click_cell(tab: BrowserTab, column: F64, row: F64) {
  click_at(tab, column + 0.5, -7.5 - row)
}

pub fn draw(tab: BrowserTab) {
  tab.set_gpu_drawing(true)
  wait(400ms)
  tab.set_gpu_drawing(false)
}

pub fn color(tab: BrowserTab, x: F64, y: F64) -> Rgb {
  (across, down) = on_screen(tab, x, y)
  seen = tab.color_at(css("canvas"), across, down)
  rgb(F32(seen.r), F32(seen.g), F32(seen.b))
}

// How many cells in a box pass a test at their middles. It's for small things that move.
pub fn count_in(
  tab: BrowserTab,
  low: (Int, Int),
  high: (Int, Int),
  passes: fn(Rgb) -> Bool,
) -> Int {
  var count = 0
  for x in low.0..high.0 {
    for y in low.1..high.1 {
      if passes(color(tab, F64(x) + 0.5, F64(y) + 0.5)) { count += 1 }
    }
  }

  count
}

pub fn is_water(seen: Rgb) -> Bool { seen.b > seen.r + 30 and seen.g > seen.r + 25 }
pub fn is_green(seen: Rgb) -> Bool { seen.g > seen.r + 10 and seen.g > seen.b + 20 }
pub fn is_earth(seen: Rgb) -> Bool { 165 > seen.r > seen.g > seen.b }
pub fn is_red(seen: Rgb) -> Bool { seen.r > seen.g + 60 }
pub fn is_dark_red(seen: Rgb) -> Bool { seen.r > seen.g + 20 and seen.r > seen.b + 20 }
pub fn is_sand(seen: Rgb) -> Bool { seen.r > 170 and seen.r > seen.g > seen.b + 25 }
pub fn is_bag(seen: Rgb) -> Bool { seen.r > 170 and seen.r > seen.g > seen.b > 115 }
pub fn is_grain(seen: Rgb) -> Bool { seen.r > 225 and seen.g > 200 and seen.b < 150 }
pub fn is_streak(seen: Rgb) -> Bool { seen.b > 140 and seen.b > seen.r }
pub fn is_lit(seen: Rgb) -> Bool { seen.r > 240 and seen.g > 150 }
pub fn is_bright(seen: Rgb) -> Bool { seen.g > 230 and not is_grain(seen) }
