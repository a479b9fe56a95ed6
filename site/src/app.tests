import shading { Rgb, rgb }
import test_tabs { BoundingBox, BrowserTab, css, open_blank_tab, role, wait }

with test_tabs

// Drawing in software is slow, so it's off except just before a look.
fn open_valley(has_touch: Bool = false) -> BrowserTab {
  tab = open_blank_tab()
  tab.add_gpu()
  if has_touch { tab.add_touch_screen() }
  tab.resize(900, 542)
  tab.set_frame_rate(5)
  tab.visit("/")
  tab.set_gpu_drawing(false)
  wait(600ms)
  tab
}

fn draw(tab: BrowserTab) {
  tab.set_gpu_drawing(true)
  wait(400ms)
  tab.set_gpu_drawing(false)
}

// In this window a cell is five pixels, and the top edge is 256 pixels above the field.
fn color(tab: BrowserTab, x: F64, y: F64) -> Rgb {
  seen = tab.color_at(css("canvas"), x * 5.0, 256.0 - y * 5.0)
  rgb(F32(seen.r), F32(seen.g), F32(seen.b))
}

fn is_water(seen: Rgb) -> Bool { seen.b > seen.r + 30 and seen.g > seen.r + 25 }
fn is_green(seen: Rgb) -> Bool { seen.g > seen.r + 10 and seen.g > seen.b + 20 }
fn is_earth(seen: Rgb) -> Bool { 165 > seen.r > seen.g > seen.b }
fn is_red(seen: Rgb) -> Bool { seen.r > seen.g + 60 }
fn is_sand(seen: Rgb) -> Bool { seen.r > 170 and seen.r > seen.g > seen.b + 25 }

test "the first screen shows the river, the bank, the field and the layers under it" {
  set_time_limit(480s)
  tab = open_valley()
  draw(tab)
  expect is_water(color(tab, 10.0, -3.0)) and is_green(color(tab, 10.0, 5.0))
  expect is_earth(color(tab, 52.0, 16.0)) and not is_earth(color(tab, 52.0, 24.0))
  expect is_green(color(tab, 95.0, -0.2))
  expect is_earth(color(tab, 95.0, -5.0))
  expect is_sand(color(tab, 95.0, -11.0))
  expect is_earth(color(tab, 52.0, -9.0))
  expect color(tab, 5.0, -42.0).r < 70

  // These are the roof, the boat, the gauge's arrow at the forecast, the farmer and the stump.
  expect is_red(color(tab, 170.0, 10.0)) and is_red(color(tab, 18.0, 1.6))
  expect is_red(color(tab, 29.0, 17.0))
  expect color(tab, 149.2, 2.5).r > 200 and is_earth(color(tab, 141.5, 1.5))

  // The sheep and the ducks are the only white things in the meadow.
  expect color(tab, 110.3, 7.0).b > 170 and color(tab, 7.0, 1.6).r > 200
}

test "the river rises, and goes on rising after the GPU has been lost" {
  set_time_limit(480s)
  tab = open_valley()
  wait(9s)
  tab.lose_gpu()
  wait(3s)
  expect tab.is_visible("This page needs WebGPU.")
  wait(6s)
  draw(tab)
  expect is_water(color(tab, 10.0, 5.0))
  expect count_in(tab, (16, 6), (20, 18), is_red) > 0
}

fn is_rising(tab: BrowserTab) -> Bool {
  before = tab.texts(css("#river strong"))
  wait(1s)
  tab.texts(css("#river strong")) != before
}

test "the flood goes on if the GPU was lost and found while the tab was hidden" {
  set_time_limit(480s)
  tab = open_valley()
  wait(3s)
  tab.hide()
  tab.lose_gpu()
  wait(20s)
  tab.show()
  expect is_rising(tab)
}

test "the game outlives its GPU, whichever of a loss's moments the tab is in view for" {
  set_time_limit(480s)
  (sees_it_go, sees_it_return) = (each(true, false), each(true, false))
  tab = open_valley()
  tab.click("Ring the bank toe")
  wait(3s)
  for missing_for in [0s, 3s] {
    if not sees_it_go { tab.hide() }
    tab.lose_gpu(missing_for)
    wait(1s)
    if sees_it_return { tab.show() } else { tab.hide() }
    wait(4s)
    tab.show()
    expect is_rising(tab) and figure(tab, "#bags strong") == 34
  }
}

// How many cells in a box pass a test at their middles. It's for small things that move.
fn count_in(tab: BrowserTab, low: (Int, Int), high: (Int, Int), passes: fn(Rgb) -> Bool) -> Int {
  var count = 0
  for x in low.0..high.0 {
    for y in low.1..high.1 {
      if passes(color(tab, F64(x) + 0.5, F64(y) + 0.5)) { count += 1 }
    }
  }

  count
}

fn is_grain(seen: Rgb) -> Bool { seen.r > 225 and seen.g > 200 and seen.b < 150 }
fn is_streak(seen: Rgb) -> Bool { seen.b > 140 and seen.b > seen.r }

test "seepage runs under the bank, and boils up at its toe with grains of sand" {
  set_time_limit(480s)
  tab = open_valley()
  wait(24s)
  draw(tab)
  expect count_in(tab, (46, -30), (54, -14), is_streak) > 0
  expect count_in(tab, (74, -11), (86, -7), is_grain) > 0
  expect count_in(tab, (82, 2), (89, 6), is_grain) > 0
  expect count_in(tab, (116, -11), (123, -7), is_grain) == 0
  expect is_sand(color(tab, 87.2, 1.0))

  // The molehill hasn't burst, so its crack is only partly full, and it has no heap.
  expect is_water(color(tab, 121.5, -6.9)) and not is_water(color(tab, 121.5, -0.2))
  expect is_green(color(tab, 121.5, 3.0)) and not is_green(color(tab, 85.5, 3.0))
}

test "a boil's heap is still there after the GPU has been lost" {
  set_time_limit(480s)
  tab = open_valley()
  wait(24s)
  tab.click("Pause")
  tab.lose_gpu()
  wait(8s)
  draw(tab)
  expect is_sand(color(tab, 87.2, 1.0))
}

fn point_at(tab: BrowserTab, x: F64, y: F64) {
  tab.point_at(css("canvas"), x * 5.0, 256.0 - y * 5.0)
}

fn click_at(tab: BrowserTab, x: F64, y: F64) {
  point_at(tab, x, y)
  tab.pointer_down()
  tab.pointer_up()
}

fn is_bag(seen: Rgb) -> Bool { seen.r > 170 and seen.r > seen.g > seen.b > 115 }

test "a click moves a bag from the pile to a stack, and a shift-click takes it back" {
  set_time_limit(480s)
  tab = open_valley()
  for _ in 0..3 { click_at(tab, 94.5, 1.0) }
  click_at(tab, 52.5, 17.0)
  click_at(tab, 10.0, 1.0)
  tab.key_down("shift")
  click_at(tab, 94.5, 1.0)
  tab.key_up("shift")
  point_at(tab, 112.5, 1.0)
  wait(1s)
  draw(tab)
  expect is_bag(color(tab, 94.5, 1.2)) and is_bag(color(tab, 94.5, 2.9))
  expect is_green(color(tab, 94.5, 4.6))
  expect is_bag(color(tab, 52.5, 19.1))

  // Three of the six bags in the pile's top course have gone.
  expect is_bag(color(tab, 156.8, 6.5)) and not is_bag(color(tab, 158.7, 6.5))

  // A pale ghost shows where the next one would go.
  expect color(tab, 112.5, 1.3).b > color(tab, 116.0, 1.3).b + 30
}

test "a right-click takes a bag back" {
  set_time_limit(480s)
  tab = open_valley()
  tab.click("Ring the bank toe")

  // That ring's right wall is in the middle of the picture, which is where this clicks.
  tab.right_click(css("canvas"))
  wait(400ms)
  expect tab.texts(css("#bags strong, #bags small")) == ["35", "1 laid", "0 torn", "0 buried"]
}

test "the keyboard can build a tight ring, which no button does" {
  set_time_limit(480s)
  tab = open_valley()
  tab.press("tab")
  for key in ["left", "left", "enter", "right", "right", "enter"] { tab.press(key) }
  wait(1s)
  draw(tab)
  expect figure(tab, "#bags strong") == 34
  expect is_bag(color(tab, 82.5, 1.2)) and is_bag(color(tab, 88.5, 1.2))
}

test "the chosen place still shows when the pile is empty" {
  set_time_limit(480s)
  tab = open_valley()
  for name in ["bank toe", "fence post", "molehill"] {
    for _ in 0..6 { tab.click("Ring the {name}") }
  }

  tab.press_in(css("canvas"), "right")
  wait(1s)
  draw(tab)
  expect color(tab, 85.5, 1.0).r < color(tab, 103.5, 1.0).r - 40
}

test "the keyboard lays a bag in every place that takes one, and takes each back" {
  set_time_limit(480s)
  tab = open_valley()
  tab.click("Pause")
  tab.focus(css("canvas"))
  for _ in 0..12 { tab.press("left") }
  for _ in 0..26 {
    for key in ["enter", "right"] { tab.press(key) }
  }

  wait(400ms)
  expect tab.texts(css(".posts p"))[1..] == ["Capped", "Capped", "Capped", "Capped"]
  expect figure(tab, "#bags strong") == 10 and tab.texts(css("#crest small")) == ["3.95 m"]

  // Only one bag is taken from each place, so none is left only if they were all different.
  for _ in 0..26 {
    for key in ["backspace", "left"] { tab.press(key) }
  }

  wait(400ms)
  expect figure(tab, "#bags strong") == 36
}

fn is_lit(seen: Rgb) -> Bool { seen.r > 240 and seen.g > 150 }

test "left alone, the bank falls, the farm floods, and the tunnel that did it is lit up" {
  set_time_limit(900s)
  tab = open_valley()
  wait(50s)
  draw(tab)
  expect count_in(tab, (60, -20), (64, -7), seen => is_lit(seen) and not is_grain(seen)) == 0

  wait(40s)
  draw(tab)
  for x in [30, 45, 62, 80] { expect 0 < count_in(tab, (x, -37), (x + 2, -7), is_lit) < 20 }
  expect color(tab, 160.0, -20.0).r < 70 and color(tab, 100.0, 38.0).r < 50
  expect color(tab, 52.0, 16.0).b > color(tab, 52.0, 16.0).r
  expect is_water(color(tab, 149.0, 6.0))
  expect tab.is_visible("The farm is flooded. This is the tunnel that brought the bank down.")
  expect tab.texts(css("#crest p")) == ["Fallen"]
  expect tab.texts(css(".at-toe p, .at-post p")) == ["30.20 m of tunnel", "5.20 m of tunnel"]
  expect tab.count(css(".urgent:not(#crest)")) == 0
  expect ways_on(tab) == ["Try again", "Start a new winter"]
  expect tab.is_disabled("Ring the bank toe")

  tab.click("Hurry")
  wait(6s)
  expect tab.texts(css("#river h2, #grains strong")) == ["Flood 1 of 3", "0"]
}

// Colors from all over the picture, except the buried sand, whose streaks start again.
fn colors_above_sand(tab: BrowserTab) -> List<Rgb> {
  List
    .filled_by(45, k => F64(k * 4 + 1) + 0.5)
    .flat_map(x => [-4.0, 1.0, 6.5, 30.0].map(y => color(tab, x, y)))
}

test "a paused picture is the same after the GPU has been lost, by day or by night" {
  set_time_limit(900s)
  is_night = each(false, true)
  tab = open_valley()
  tab.click("Ring the fence post")
  tab.click("Hurry")
  wait(if is_night { 24s } else { 7s })
  tab.click("Pause")
  wait(1s)
  expect tab.is_visible("Try again") == is_night
  draw(tab)
  before = colors_above_sand(tab)

  tab.lose_gpu()
  wait(8s)
  draw(tab)
  expect colors_above_sand(tab) == before
}

fn figure(tab: BrowserTab, selector: Str) -> Int {
  tab.texts(css(selector))
    .sum(text => text.cut(' ').0.to_int() else panic("it starts with a number"))
}

test "the buttons ring, cap, raise and clear, and the panels keep count" {
  set_time_limit(480s)
  tab = open_valley()
  expect tab.texts(css("#river h2, #river small")) == ["Flood 1 of 3", "Crests at 3.40 m"]
  expect tab.is_disabled("Clear the fence post")

  for label in [
    "Ring the fence post",
    "Ring the fence post",
    "Cap the molehill",
    "Raise the crest",
  ] {
    tab.click(label)
  }

  wait(400ms)
  expect tab.texts(css("#bags strong, #bags small")) == ["30", "6 laid", "0 torn", "0 buried"]
  expect tab.texts(css(".posts p")) == ["High enough", "Quiet", "Quiet", "Capped", "Quiet"]
  expect tab.texts(css("#crest small")) == ["3.95 m"]

  tab.click("Clear the fence post")
  tab.click("Clear the crest")
  wait(400ms)
  expect tab.texts(css("#bags strong, #crest small")) == ["35", "3.60 m"]
}

test "a ring fills with a pool, and the grains on the page add up" {
  set_time_limit(480s)
  tab = open_valley()
  for _ in 0..2 { tab.click("Ring the bank toe") }
  wait(600ms)
  draw(tab)

  // While the ring is dry, its far wall shows in shadow.
  far_wall = color(tab, 84.0, 3.2)
  expect color(tab, 79.5, 2.9).r > far_wall.r > far_wall.g > far_wall.b > 90

  wait(24s)
  draw(tab)
  expect is_water(color(tab, 82.0, 2.8)) and is_green(color(tab, 96.0, 2.8))
  expect is_bag(color(tab, 79.5, 2.9)) and is_bag(color(tab, 91.5, 2.9))

  expect tab.texts(css("#river strong, .at-toe p")) == ["3.40 m", "Carrying sand"]
  expect figure(tab, "#grains strong") == figure(tab, "#grains small")
  expect figure(tab, "#grains small:first-of-type")
    == figure(tab, ".posts section:not(#crest) small")
  expect figure(tab, ".at-toe small") > 10
}

test "without a GPU, the page says what it needs" {
  tab = test_tabs.open_tab("/")
  expect tab.is_visible("This page needs WebGPU.")
}

fn is_dark_red(seen: Rgb) -> Bool { seen.r > seen.g + 20 and seen.r > seen.b + 20 }

fn ways_on(tab: BrowserTab) -> List<Text> { tab.texts(css(".story .row > button")) }

test "rings hold the first flood, and the next one is higher than the bank" {
  set_time_limit(900s)
  tab = open_valley()
  for (name, courses) in [("bank toe", 6), ("fence post", 5), ("molehill", 4), ("old stump", 2)] {
    for _ in 0..courses { tab.click("Ring the {name}") }
  }

  tab.click("Hurry")
  wait(14s)
  expect tab.is_visible("Sand is coming loose underground. A tunnel is growing.")
  wait(7s)
  expect tab.has_text(css(".story p"), "The bank held. The nearest tunnel stopped")
  expect tab.attribute("Play", "aria-pressed") == "true"
  expect ways_on(tab) == ["Next flood", "Start a new winter"]
  expect tab.texts(css("#river small, #crest.urgent p")) == ["Next crests at 3.72 m", "Too low"]

  // The gauge's arrow has moved up from 17 cells to 18.6.
  draw(tab)
  expect is_dark_red(color(tab, 29.0, 18.6)) and not is_dark_red(color(tab, 29.0, 17.0))

  missing = figure(tab, "#grains strong")
  tab.click("Next flood")
  wait(400ms)
  expect tab.texts(css("#river h2, #bags strong, #crest p")) == ["Flood 2 of 3", "2", "Too low"]
  expect figure(tab, "#grains strong") == missing > 0 and ways_on(tab).is_empty()
}

fn is_bright(seen: Rgb) -> Bool { seen.g > 230 and not is_grain(seen) }

const bag_figures = "#bags strong, #bags small"

test "by night, Fill shortens the light, and Try again undoes it after the next flood is lost" {
  set_time_limit(900s)
  tab = open_valley()
  for (name, courses) in [("bank toe", 6), ("fence post", 5), ("molehill", 4), ("old stump", 2)] {
    for _ in 0..courses { tab.click("Ring the {name}") }
  }

  expect not tab.is_visible("Fill the bank toe")
  tab.click("Hurry")
  wait(21s)

  // Bags have moved, so the night outlasts its 30 seconds.
  tab.click("Hurry")
  wait(9s)
  tab.click("Pause")
  draw(tab)
  at_nightfall = tab.texts(css(".story p, .posts p, #grains strong, {bag_figures}"))
  expect tab.has_text(css(".story p"), "Each Fill buries one bag")
  expect count_in(tab, (72, -16), (76, -7), is_lit) > 0

  for _ in 0..2 { tab.click("Fill the bank toe") }
  draw(tab)
  expect count_in(tab, (72, -16), (76, -7), is_lit) == 0
  expect count_in(tab, (130, -12), (138, -7), is_bright) > 0
  expect tab.texts(css("#grains strong, {bag_figures}"))
    == ["157", "0", "34 laid", "0 torn", "2 buried"]
  expect tab.texts(css(".at-post p, .at-molehill p")) == ["3.00 m of tunnel", "1.60 m of tunnel"]
  expect tab.is_disabled("Fill the bank toe") and tab.is_disabled("Fill the fence post")

  tab.click("Clear the old stump")
  click_at(tab, 139.5, 1.0)
  wait(400ms)
  expect figure(tab, "#bags strong") == 3 and not tab.is_disabled("Fill the fence post")

  // These come in one frame, and are taken in their order.
  for label in ["Fill the fence post", "Next flood"] { tab.click(label) }
  draw(tab)
  expect tab.texts(css("#grains strong, {bag_figures}"))
    == ["112", "5", "31 laid", "0 torn", "0 buried"]
  expect count_in(tab, (130, -12), (138, -7), is_bright) == 0
  expect not tab.is_visible("Fill the bank toe")

  // The crest is too low for this flood.
  tab.click("Hurry")
  expect test_tabs.becomes_true(30s, () => tab.is_visible("Try again"))
  expect not tab.is_visible("Fill the bank toe") and tab.is_disabled("Clear the bank toe")
  tab.click("Try again")
  wait(400ms)
  expect tab.texts(css(".story p, .posts p, #grains strong, {bag_figures}")) == at_nightfall

  tab.click("Start a new winter")
  wait(400ms)
  expect tab.texts(css("#river h2, #grains strong, #bags strong")) == ["Flood 1 of 3", "0", "36"]
}

fn open_first_night(toe_courses: Int, has_touch: Bool = false) -> BrowserTab {
  tab = open_valley(has_touch: has_touch)
  for _ in 0..toe_courses { tab.click("Ring the bank toe") }
  tab.click("Hurry")
  wait(21s)
  tab.click("Pause")
  tab
}

fn click_cell(tab: BrowserTab, column: F64, row: F64) { click_at(tab, column + 0.5, -7.5 - row) }

test "by night, a click on a tunnel fills it there, and other clicks and keys still move bags" {
  set_time_limit(900s)
  tab = open_first_night(6)
  figures = css(".at-toe p, .at-stump p, #grains strong, {bag_figures}")
  expect tab.texts(figures)
    == ["556", "24", "12 laid", "0 torn", "0 buried", "23.20 m of tunnel", "2.00 m of tunnel"]

  // The light hasn't got this far yet.
  click_cell(tab, 45.0, 11.0)
  wait(400ms)
  expect tab.texts(figures)
    == ["496", "23", "12 laid", "0 torn", "1 buried", "19.20 m of tunnel", "2.00 m of tunnel"]

  // The stump's lowest cell is (137, 3). These are 0.64 m and then just 0.60 m below it.
  click_cell(tab, 137.0, 6.2)
  point_at(tab, 137.5, -10.5)
  tab.press("enter")
  wait(400ms)
  expect tab.texts(css(bag_figures)) == ["21", "14 laid", "0 torn", "1 buried"]
  tab.key_down("shift")
  click_cell(tab, 137.0, 3.0)
  tab.key_up("shift")
  click_cell(tab, 137.0, 6.0)
  wait(400ms)
  expect tab.texts(figures)
    == ["466", "21", "13 laid", "0 torn", "2 buried", "19.20 m of tunnel", "No tunnel"]

  expect tab.has_text(css(".story"), "Click a tunnel to fill it there")
  tab.click("Next flood")
  wait(400ms)
  expect tab.is_visible("Click the field or the crest to lay a bag. Right-click takes one back.")
  expect not tab.has_text(css(".story"), "Click a tunnel")
}

// Whether there's a white ring round a cell's middle.
fn is_marked(tab: BrowserTab, column: F64, row: F64) -> Bool {
  [(-1.5, 0.0), (1.5, 0.0), (0.0, -1.5), (0.0, 1.5)].all(((x, y)) => {
    seen = color(tab, column + 0.5 + x, -7.5 - row + y)
    min(seen.r, min(seen.g, seen.b)) > 200
  })
}

test "the pointer on a tunnel marks the spot and hides the ghost bag, only while Fill works" {
  set_time_limit(900s)
  tab = open_first_night(6)
  draw(tab)
  (bare, bare_beside) = (color(tab, 136.5, 1.3), color(tab, 133.5, 1.3))

  // The stump's lowest cell is (137, 3), and the light hasn't got there yet.
  point_at(tab, 137.5, -14.0)
  draw(tab)
  expect not is_marked(tab, 137.0, 3.0) and color(tab, 136.5, 1.3) != bare
  point_at(tab, 137.5, -13.0)
  draw(tab)
  expect is_marked(tab, 137.0, 3.0) and color(tab, 136.5, 1.3) == bare

  // The arrow keys bring the ghost back, until the pointer moves.
  tab.press_in(css("canvas"), "left")
  draw(tab)
  expect is_marked(tab, 137.0, 3.0) and color(tab, 133.5, 1.3) != bare_beside
  point_at(tab, 137.5, -12.8)
  draw(tab)
  expect color(tab, 136.5, 1.3) == bare and color(tab, 133.5, 1.3) == bare_beside

  tab.hover(css(".at-toe h2"))
  draw(tab)
  expect not is_marked(tab, 137.0, 3.0)

  // The crest is too low for the next flood.
  for label in ["Next flood", "Hurry"] {
    tab.click(label)
    point_at(tab, 137.5, -10.5)
    draw(tab)
    expect not is_marked(tab, 137.0, 3.0)
  }

  expect test_tabs.becomes_true(30s, () => tab.is_visible("Try again"))
  draw(tab)
  expect not is_marked(tab, 137.0, 3.0)
}

test "Fill's tooltip hides no tunnel's length, and blocks no button that it lies over" {
  set_time_limit(900s)
  tab = open_first_night(6)
  tooltip = css("[role=tooltip]")
  for (width, height) in [(1400, 800), (1024, 768), (390, 800), (900, 420)] {
    tab.resize(width, height)
    for name in ["old stump", "fence post", "bank toe"] {
      tab.hover(css("canvas"))
      wait(400ms)
      tab.hover("Fill the {name}")
      wait(400ms)
      expect tab.has_text(tooltip, "Bury a bag")
      tip = tab.bounding_box(tooltip)
      expect not tab.bounding_boxes(css(".posts p")).any(length => length.overlaps(tip))
    }
  }

  expect tab.bounding_box("Cap the bank toe").overlaps(tab.bounding_box(tooltip))
  tab.click("Cap the bank toe")
  wait(400ms)
  expect figure(tab, "#bags strong") == 23
}

fn show_tooltip(tab: BrowserTab, button: Str) {
  tab.hover(css("h2", text: "Crest"))
  wait(400ms)
  tab.hover(button)
  wait(400ms)
  expect tab.is_visible(role(:tooltip))
}

test "with Cap's tooltip showing, one click on Fill buries a bag" {
  set_time_limit(900s)
  (width, height) = each((1200, 700), (1024, 768), (1280, 551))
  tab = open_first_night(6)
  tab.resize(width, height)
  show_tooltip(tab, "Cap the fence post")
  tab.click("Fill the fence post")
  wait(400ms)
  expect tab.texts(css("#grains strong, .at-post p")) == ["496", "1.40 m of tunnel"]
  expect tab.has_text(css("#bags"), "1 buried")
}

test "with Cap's tooltip showing, one click on Ring lays its two bags" {
  set_time_limit(480s)
  tab = open_valley()
  tab.resize(600, 900)
  show_tooltip(tab, "Cap the fence post")
  tab.click("Ring the fence post")
  wait(400ms)
  expect tab.texts(css(bag_figures)) == ["34", "2 laid", "0 torn", "0 buried"]
}

// The middle of the part that two boxes share.
fn meeting_point(a: BoundingBox, b: BoundingBox) -> (F64, F64) {
  (
    (max(a.x, b.x) + min(a.x + a.width, b.x + b.width)) / 2.0,
    (max(a.y, b.y) + min(a.y + a.height, b.y + b.height)) / 2.0,
  )
}

fn show_tooltip_by_keys(tab: BrowserTab, button: Str) {
  tab.hover(css("h2", text: "Crest"))
  tab.press_in(button, "shift+tab")
  tab.press("tab")
  wait(400ms)
}

test "no tooltip stays over a button that the pointer has moved to, however it was brought up" {
  set_time_limit(900s)
  tab = open_first_night(6)
  var moves = 0
  for (width, height) in [(1200, 700), (375, 553), (568, 320)] {
    tab.resize(width, height)

    // There's one button for each tooltip, since the outlets' cards are all alike.
    for name in [
      "Raise the crest",
      "Fill the fence post",
      "Ring the fence post",
      "Cap the fence post",
      "Clear the bank toe",
    ] {
      show_tooltip(tab, name)
      tip = tab.bounding_box(role(:tooltip))
      for box in tab.bounding_boxes(css("button")).filter(box => box.overlaps(tip)) {
        for is_by_keys in [false, true] {
          if is_by_keys { show_tooltip_by_keys(tab, name) } else { show_tooltip(tab, name) }
          expect tab.bounding_box(role(:tooltip)) == tip
          (x, y) = meeting_point(box, tip)
          tab.point_at(css("body"), x, y)
          wait(400ms)
          expect not (tab.is_visible(role(:tooltip))
            and tab.bounding_box(role(:tooltip)).overlaps(box))
          moves += 1
        }
      }
    }
  }

  expect moves >= 10
}

test "the night's longer forecast fits a narrow phone" {
  set_time_limit(480s)
  tab = open_first_night(6)
  tab.resize(340, 700)
  wait(400ms)
  expect tab.is_visible("Next crests at 3.72 m") and not tab.overflows_horizontally(css("#river"))
}

test "a big heap is there at dawn, inside the ring that was built round it by night" {
  set_time_limit(900s)
  tab = open_valley()
  for name in ["bank toe", "fence post"] {
    for _ in 0..4 { tab.click("Ring the {name}") }
  }

  tab.click("Hurry")
  wait(22s)
  for _ in 0..4 { tab.click("Ring the molehill") }
  tab.click("Next flood")
  wait(3s)
  draw(tab)
  expect tab.texts(css(".at-molehill small")) == ["502 grains"]
  expect is_sand(color(tab, 118.5, 6.0)) and is_sand(color(tab, 124.5, 6.0))
  expect is_green(color(tab, 112.5, 1.0)) and is_green(color(tab, 130.5, 1.0))
}

test "a pause holds the river still, but bags can be laid" {
  set_time_limit(480s)
  tab = open_valley()
  tab.click("Pause")
  before = tab.texts(css("#river strong"))
  tab.click("Ring the molehill")
  wait(3s)
  expect tab.texts(css("#river strong")) == before and figure(tab, "#bags strong") == 34

  tab.click("Play")
  wait(3s)
  expect tab.texts(css("#river strong")) != before
}

test "caps on every weak spot glow with the strain, until one is blown off" {
  set_time_limit(480s)
  tab = open_valley()
  for name in ["bank toe", "fence post", "molehill", "old stump"] { tab.click("Cap the {name}") }
  expect test_tabs.becomes_true(20s, () => tab.texts(css(".at-toe p")) == ["About to burst"])
  wait(1s)
  draw(tab)
  expect count_in(tab, (84, -5), (87, -2), seen => is_red(seen) and seen.r > 160) > 0
  expect is_bag(color(tab, 85.5, 1.2))

  wait(4s)
  draw(tab)
  expect figure(tab, "#bags small:nth-of-type(2)") > 0 and figure(tab, "#bags strong") == 32
  expect count_in(tab, (84, -5), (87, -2), seen => is_red(seen) and seen.r > 160) == 0
}

test "the panels fit a phone" {
  set_time_limit(480s)
  tab = open_valley()
  tab.resize(390, 800)
  wait(400ms)
  for selector in ["header", ".posts", ".at-post"] {
    expect not tab.overflows_horizontally(css(selector))
  }
}

test "on a phone that's held sideways, a tap reaches every button" {
  set_time_limit(900s)
  tab = open_first_night(6, has_touch: true)
  tab.resize(568, 320)
  tab.tap("Next flood")
  wait(400ms)
  expect tab.texts(css("#river h2")) == ["Flood 2 of 3"]
  for pace in ["Pause", "Play", "Hurry"] {
    tab.tap(pace)
    expect tab.attribute(pace, "aria-pressed") == "true"
  }

  expect test_tabs.becomes_true(30s, () => tab.is_visible("Try again"))
  tab.tap("Try again")
  wait(400ms)
  expect tab.texts(css("#river h2, #grains strong")) == ["Flood 1 of 3", "556"]

  var labels: List<Text> = ["Raise the crest", "Clear the crest"]
  for name in ["bank toe", "fence post", "molehill", "old stump"] {
    for verb in ["Cap", "Clear", "Ring", "Fill"] { labels.push("{verb} the {name}") }
  }

  // The molehill has no tunnel to fill.
  for label in labels.filter(label => label != "Fill the molehill") {
    before = figure(tab, "#bags strong")
    tab.tap(label)
    wait(200ms)
    expect figure(tab, "#bags strong") != before
  }

  tab.tap("Start a new winter")
  wait(400ms)
  expect tab.texts(css("#grains strong, #bags strong")) == ["0", "36"]
}

// Where a place in the cross-section is in the window. It's 180 cells wide, and the 62 from 22 down
// to -40 are in the middle of the room.
fn on_screen(tab: BrowserTab, x: F64, y: F64) -> (F64, F64) {
  room = tab.bounding_box(css(".room"))
  cell = min(room.width / 180.0, room.height / 62.0)
  (room.x + room.width / 2.0 + (x - 90.0) * cell, room.y + room.height / 2.0 - (y + 9.0) * cell)
}

test "on a small phone, a deep tunnel is seen lit, and a tap fills it" {
  set_time_limit(900s)
  (width, height) = each((375, 553), (320, 553), (568, 320))
  tab = open_first_night(6, has_touch: true)
  tab.resize(width, height)
  tab.click("Hurry")
  wait(2s)
  draw(tab)
  (x, y) = on_screen(tab, 58.5, -25.5)

  // The tunnel is about a pixel wide here, so it's compared with the dark sand below it.
  below = on_screen(tab, 58.5, -35.5).1
  expect tab.color_at(css("canvas"), x, y).r > tab.color_at(css("canvas"), x, below).r + 70

  tab.finger_down(css("canvas"), x, y)
  tab.finger_up()
  wait(400ms)
  expect tab.texts(css(".at-toe p, #grains strong, {bag_figures}"))
    == ["496", "23", "12 laid", "0 torn", "1 buried", "19.20 m of tunnel"]
}

test "in a short window, clicks reach the deepest branch and the crest" {
  set_time_limit(900s)
  tab = open_first_night(6)
  tab.resize(1280, 551)
  for place in [(58.5, -25.5), (52.5, 18.0)] {
    (x, y) = on_screen(tab, place.0, place.1)
    tab.point_at(css("canvas"), x, y)
    tab.pointer_down()
    tab.pointer_up()
    wait(400ms)
  }

  expect tab.texts(css(".at-toe p, #grains strong, {bag_figures}"))
    == ["496", "22", "13 laid", "0 torn", "1 buried", "19.20 m of tunnel"]
  expect tab.texts(css("#river h2, #crest p, #crest small"))
    == ["Flood 1 of 3", "High enough", "3.95 m"]
  expect ways_on(tab) == ["Next flood", "Start a new winter"]
}

// Boxes that only touch can differ by this much from rounding.
const slack = 0.05

fn shrunk(box: BoundingBox) -> BoundingBox {
  BoundingBox {
    x: box.x + slack,
    y: box.y + slack,
    width: box.width - slack * 2.0,
    height: box.height - slack * 2.0,
  }
}

fn is_inside(box: BoundingBox, outer: BoundingBox) -> Bool {
  inner = shrunk(box)
  outer.x <= inner.x <= outer.x + outer.width - inner.width
    and outer.y <= inner.y <= outer.y + outer.height - inner.height
}

// From the top of two bags on the crest to the ragged foot of the sand.
fn bank_and_sand(tab: BrowserTab) -> BoundingBox {
  ((left, top), (right, bottom)) = (on_screen(tab, 0.0, 21.5), on_screen(tab, 180.0, -39.5))
  BoundingBox { x: left, y: top, width: right - left, height: bottom - top }
}

// Each of these is whole and in the window, and no two overlap.
fn expect_all_in_view(tab: BrowserTab, width: Int, height: Int) {
  tab.resize(width, height)
  window = BoundingBox { x: 0.0, y: 0.0, width: F64(width), height: F64(height) }
  ground = bank_and_sand(tab)
  expect ground.width >= 300.0

  // The bank and the sand are drawn on to the window's sides.
  band = BoundingBox { ..ground, x: 0.0, width: window.width }
  parts =
    tab.bounding_boxes(css("h1, .story p, .story small, button, section > :not(footer)")) + [band]
  expect is_inside(ground, window)
  for at, part in parts {
    expect is_inside(part, window) and not parts[..at].any(other => other.overlaps(shrunk(part)))
  }

  for panel in tab.bounding_boxes(css("section")) {
    expect is_inside(panel, window) and not shrunk(panel).overlaps(band)
    expect parts.all(part => is_inside(part, panel) or not shrunk(part).overlaps(panel))
  }

  expect not tab.overflows_horizontally(css("header, section, section > *, button"))
}

// These have the limits, common screens, and both sides of each size at which the styles change.
fn expect_all_in_view_in_any_window(tab: BrowserTab) {
  for width in [320, 375, 568, 640, 641, 760, 761, 1000, 1001, 1280, 2560] {
    for height in [320, 480, 481, 553, 720, 760, 761, 1440] {
      if width >= 568 or height >= 553 { expect_all_in_view(tab, width, height) }
    }
  }

  expect_all_in_view(tab, 1280, 720)
  expect (bank_and_sand(tab).width - 1280.0).abs() < slack
}

// Where the picture is in several windows, ending with the smallest.
fn rooms(tab: BrowserTab) -> List<BoundingBox> {
  [(1920, 950), (1280, 551), (800, 1000), (900, 542), (375, 553), (568, 320)].map(
    ((width, height)) => {
      tab.resize(width, height)
      tab.bounding_box(css(".room"))
    }
  )
}

test "by day, nothing covers a button, a word, the bank or the sand, in any window" {
  set_time_limit(900s)
  tab = open_valley()
  wait(24s)
  tab.click("Pause")
  expect tab.is_visible("That sand comes from a growing tunnel. Ring the boil to slow it.")
  expect_all_in_view_in_any_window(tab)
}

test "by night, nothing covers a button, a word, the bank or the sand, in any window" {
  set_time_limit(900s)
  tab = open_first_night(6)
  expect_all_in_view_in_any_window(tab)

  // The keyboard brings up one more hint, and so does a shift-click, which mustn't move the
  // picture.
  before = rooms(tab)
  tab.press_in("Pause", "shift+tab")
  expect tab.is_visible(css("#keys")) and rooms(tab) == before
  for (width, height) in [(320, 553), (568, 320), (1280, 551), (1280, 720)] {
    expect_all_in_view(tab, width, height)
  }
}

test "the picture stays still as the words change, from dawn until after the bank has fallen" {
  set_time_limit(900s)
  tab = open_valley()
  tab.click("Hurry")
  at_dawn = rooms(tab)
  var seen = Set<Text>()
  for _ in 0..10 {
    wait(2s)
    seen.add(tab.texts(css(".story p"))[0])
    expect rooms(tab) == at_dawn
  }

  expect seen.size >= 4 and tab.is_visible("Try again")
}

test "in a window that's below the limit, the page scrolls to the cards" {
  set_time_limit(480s)
  tab = open_valley()
  tab.resize(568, 200)
  tab.scroll_by(css("canvas"), 0.0, 500.0)
  wait(400ms)
  window = BoundingBox { x: 0.0, y: 0.0, width: 568.0, height: 200.0 }
  expect is_inside(tab.bounding_box("Raise the crest"), window)
  expect not tab.bounding_box(css("#crest")).overlaps(bank_and_sand(tab))
}

test "Space and Delete work as Enter and Backspace do, and neither works with Ctrl or Alt" {
  set_time_limit(480s)
  tab = open_valley()
  tab.click("Pause")
  tab.focus(css("canvas"))
  for (keys, bags_left, condition) in [
    ("right space space", "34", "Capped"),
    ("ctrl+enter", "34", "Capped"),
    ("alt+backspace", "34", "Capped"),
    ("delete", "35", "Capped"),
    ("delete", "36", "Quiet"),
  ] {
    for key in keys.words() { tab.press(key) }
    wait(400ms)
    expect tab.texts(css("#bags strong, .at-toe p")) == [bags_left, condition]
  }
}

test "Raise stops at six bags, and one Clear takes them all back" {
  set_time_limit(480s)
  tab = open_valley()
  tab.click("Pause")
  for _ in 0..6 { tab.click("Raise the crest") }
  wait(400ms)
  expect tab.texts(css("#bags strong, #crest small")) == ["30", "5.70 m"]
  expect tab.is_disabled("Raise the crest")

  tab.click("Clear the crest")
  wait(400ms)
  expect tab.texts(css("#bags strong, #crest small")) == ["36", "3.60 m"]
  expect tab.is_disabled("Clear the crest")
}

test "Next flood and Try again each set the pace to Play" {
  set_time_limit(900s)
  tab = open_first_night(6)
  expect tab.attribute("Pause", "aria-pressed") == "true"
  tab.click("Next flood")
  wait(400ms)
  expect tab.attribute("Play", "aria-pressed") == "true"

  tab.click("Hurry")
  expect test_tabs.becomes_true(30s, () => tab.is_visible("Try again"))
  tab.click("Hurry")
  expect tab.attribute("Hurry", "aria-pressed") == "true"
  tab.click("Try again")
  wait(400ms)
  expect tab.attribute("Play", "aria-pressed") == "true"
  expect tab.texts(css("#grains strong, #bags strong")) == ["556", "24"]
}

test "after the first flood is lost, Try again takes back the bags that were laid in it" {
  set_time_limit(900s)
  tab = open_valley()
  for label in ["Raise the crest", "Ring the old stump", "Hurry"] { tab.click(label) }
  expect test_tabs.becomes_true(30s, () => tab.is_visible("Try again"))
  expect tab.has_text(css(".story p"), "This is the tunnel that brought")
  expect figure(tab, "#bags strong") == 33

  tab.click("Try again")
  wait(400ms)
  expect tab.texts(css("#river h2, #grains strong, {bag_figures}, #crest small"))
    == ["Flood 1 of 3", "0", "36", "0 laid", "0 torn", "0 buried", "3.60 m"]
}

test "the flood waits while the tab is hidden" {
  set_time_limit(480s)
  tab = open_valley()
  wait(4400ms)
  tab.hide()
  wait(1m)
  tab.show()
  wait(500ms)
  river = tab.texts(css("#river strong"))[0].cut(' ').0.to_float() else panic("it's in meters")
  expect 0.6 < river < 1.2 and figure(tab, "#grains strong") == 0
}
