// That the page fits windows of every size, and that all of it is in reach there.
import test_tabs { BoundingBox, BrowserTab, css, wait }
import ./browsing {
  bag_figures, click_at, color, draw, figure, on_screen, open_first_night, open_valley,
  outlet_names, ways_on,
}

with test_tabs

// Boxes that only touch can differ by this much from rounding.
const slack = 0.05

fn shrunk(box: BoundingBox) -> BoundingBox {
  BoundingBox {
    x: box.x + slack,
    y: box.y + slack,
    width: box.width - slack * 2.0,
    height: box.height - slack * 2.0,
  }
}

fn is_inside(box: BoundingBox, outer: BoundingBox) -> Bool {
  inner = shrunk(box)
  outer.x <= inner.x <= outer.x + outer.width - inner.width
    and outer.y <= inner.y <= outer.y + outer.height - inner.height
}

// From the top of two bags on the crest to the ragged foot of the sand.
fn bank_and_sand(tab: BrowserTab) -> BoundingBox {
  ((left, top), (right, bottom)) = (on_screen(tab, 0.0, 21.5), on_screen(tab, 180.0, -39.5))
  BoundingBox { x: left, y: top, width: right - left, height: bottom - top }
}

// Each of these is whole and in the window, and no two overlap.
fn expect_all_in_view(tab: BrowserTab, width: Int, height: Int) {
  tab.resize(width, height)
  window = BoundingBox { x: 0.0, y: 0.0, width: F64(width), height: F64(height) }
  ground = bank_and_sand(tab)
  expect ground.width >= 300.0

  // The bank and the sand are drawn on to the window's sides.
  band = BoundingBox { ..ground, x: 0.0, width: window.width }
  parts =
    tab.bounding_boxes(css("h1, .story p, .story small, button, section > :not(footer)")) + [band]
  expect is_inside(ground, window)
  for at, part in parts {
    expect is_inside(part, window) and not parts[..at].any(other => other.overlaps(shrunk(part)))
  }

  for panel in tab.bounding_boxes(css("section")) {
    expect is_inside(panel, window) and not shrunk(panel).overlaps(band)
    expect parts.all(part => is_inside(part, panel) or not shrunk(part).overlaps(panel))
  }

  expect not tab.overflows_horizontally(css("header, .cards, section, section > *, button"))
}

// These have the limits, common screens, and both sides of each size at which the styles change.
fn expect_all_in_view_in_any_window(tab: BrowserTab) {
  for width in [320, 375, 568, 640, 641, 760, 761, 1000, 1001, 1280, 2560] {
    for height in [320, 480, 481, 553, 720, 760, 761, 1440] {
      if width >= 568 or height >= 553 { expect_all_in_view(tab, width, height) }
    }
  }

  for (width, height) in [(340, 700), (390, 800)] { expect_all_in_view(tab, width, height) }

  expect_all_in_view(tab, 1280, 720)
  expect (bank_and_sand(tab).width - 1280.0).abs() < slack

  // The other tests read colors in this window.
  expect_all_in_view(tab, 900, 542)
  expect on_screen(tab, 0.0, 0.0) == (0.0, 256.0) and bank_and_sand(tab).width == 900.0
}

// Where the picture is in several windows, ending with the smallest.
fn rooms(tab: BrowserTab) -> List<BoundingBox> {
  [(1920, 950), (1280, 551), (800, 1000), (900, 542), (375, 553), (568, 320)].map(
    ((width, height)) => {
      tab.resize(width, height)
      tab.bounding_box(css(".room"))
    }
  )
}

test "by day, nothing covers a button, a word, the bank or the sand, in any window" {
  set_time_limit(900s)
  tab = open_valley()
  expect_all_in_view(tab, 390, 800)

  wait(24s)
  tab.click("Pause")
  expect tab.is_visible("That sand comes from a growing tunnel. Ring the boil to slow it.")
  expect_all_in_view_in_any_window(tab)
}

test "by night, nothing covers a button, a word, the bank or the sand, in any window" {
  set_time_limit(900s)
  tab = open_first_night(6)
  expect_all_in_view_in_any_window(tab)

  // The night's forecast is the longer one, and a narrow phone has all of it.
  tab.resize(340, 700)
  expect tab.is_visible("Next crests at 3.72 m")

  // The keyboard brings up one more hint, and so does a shift-click, which mustn't move the
  // picture.
  before = rooms(tab)
  tab.press_in("Pause", "shift+tab")
  expect tab.is_visible(css("#keys")) and rooms(tab) == before
  for (width, height) in [(320, 553), (568, 320), (1280, 551), (1280, 720)] {
    expect_all_in_view(tab, width, height)
  }
}

// The picture's size is set by the first window's width, and by the second's height.
test "in a wide window, each card stands under its place" {
  set_time_limit(480s)
  tab = open_valley()
  for (width, height) in [(1280, 720), (2560, 900)] {
    tab.resize(width, height)
    cards = tab.bounding_boxes(css(".cards section"))
    for at, x in [52.5, 85.5, 103.5, 121.5, 139.5] {
      middle = cards[at].x + cards[at].width / 2.0
      expect on_screen(tab, x - 0.5, 0.0).0 < middle < on_screen(tab, x + 0.5, 0.0).0
    }
  }
}

test "the picture stays still as the words change, from dawn until after the bank has fallen" {
  set_time_limit(900s)
  tab = open_valley()
  tab.click("Hurry")
  at_dawn = rooms(tab)
  var seen = Set<Text>()
  for _ in 0..10 {
    wait(2s)
    seen.add(tab.texts(css(".story p"))[0])
    expect rooms(tab) == at_dawn
  }

  expect seen.size >= 4 and tab.is_visible("Try again")
}

test "on a phone that's held sideways, a tap reaches every button" {
  set_time_limit(900s)
  tab = open_first_night(6, has_touch: true)
  tab.resize(568, 320)
  tab.tap("Next flood")
  wait(400ms)
  expect tab.texts(css("#river h2")) == ["Flood 2 of 3"]
  for pace in ["Pause", "Play", "Hurry"] {
    tab.tap(pace)
    expect tab.attribute(pace, "aria-pressed") == "true"
  }

  expect test_tabs.becomes_true(30s, () => tab.is_visible("Try again"))
  tab.tap("Try again")
  wait(400ms)
  expect tab.texts(css("#river h2, #grains strong")) == ["Flood 1 of 3", "556"]

  var labels: List<Text> = ["Raise the crest", "Clear the crest"]
  for name in outlet_names {
    for verb in ["Cap", "Clear", "Ring", "Fill"] { labels.push("{verb} the {name}") }
  }

  // The molehill has no tunnel to fill.
  for label in labels.filter(label => label != "Fill the molehill") {
    before = figure(tab, "#bags strong")
    tab.tap(label)
    wait(200ms)
    expect figure(tab, "#bags strong") != before
  }

  tab.tap("Start a new winter")
  wait(400ms)
  expect tab.texts(css("#grains strong, #bags strong")) == ["0", "36"]
}

test "on a small phone, a deep tunnel is seen lit, and a tap fills it" {
  set_time_limit(900s)
  (width, height) = each((375, 553), (320, 553), (568, 320))
  tab = open_first_night(6, has_touch: true)
  tab.resize(width, height)
  tab.click("Hurry")
  wait(2s)
  draw(tab)

  // The tunnel is about a pixel wide here, so it's compared with the dark sand below it.
  expect color(tab, 58.5, -25.5).r > color(tab, 58.5, -35.5).r + 70

  (x, y) = on_screen(tab, 58.5, -25.5)
  tab.finger_down(css("canvas"), x, y)
  tab.finger_up()
  wait(400ms)
  expect tab.texts(css(".at-toe p, #grains strong, {bag_figures}"))
    == ["496", "23", "12 laid", "0 torn", "1 buried", "19.20 m of tunnel"]
}

test "in a short window, clicks reach the deepest branch and the crest" {
  set_time_limit(900s)
  tab = open_first_night(6)
  tab.resize(1280, 551)
  for (x, y) in [(58.5, -25.5), (52.5, 18.0)] {
    click_at(tab, x, y)
    wait(400ms)
  }

  expect tab.texts(css(".at-toe p, #grains strong, {bag_figures}"))
    == ["496", "22", "13 laid", "0 torn", "1 buried", "19.20 m of tunnel"]
  expect tab.texts(css("#river h2, #crest p, #crest small"))
    == ["Flood 1 of 3", "High enough", "3.95 m"]
  expect ways_on(tab) == ["Next flood", "Start a new winter"]
}

test "in a window that's below the limit, the page scrolls to the cards" {
  set_time_limit(480s)
  tab = open_valley()
  tab.resize(568, 200)
  tab.scroll_by(css("canvas"), 0.0, 500.0)
  wait(400ms)
  window = BoundingBox { x: 0.0, y: 0.0, width: 568.0, height: 200.0 }
  expect is_inside(tab.bounding_box("Raise the crest"), window)
  expect not tab.bounding_box(css("#crest")).overlaps(bank_and_sand(tab))
}
