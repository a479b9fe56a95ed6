// What the buttons, the pointer and the keys do.
import test_tabs { css, wait }
import ./browsing {
  bag_figures, click_at, click_cell, color, draw, figure, is_bag, is_green, open_first_night,
  open_valley, point_at,
}

with test_tabs

test "the buttons ring, cap, raise and clear, and the panels keep count" {
  set_time_limit(480s)
  tab = open_valley()
  expect tab.texts(css("#river h2, #river small")) == ["Flood 1 of 3", "Crests at 3.40 m"]
  expect tab.is_disabled("Clear the fence post")

  for label in [
    "Ring the fence post",
    "Ring the fence post",
    "Cap the molehill",
    "Raise the crest",
  ] {
    tab.click(label)
  }

  wait(400ms)
  expect tab.texts(css("#bags strong, #bags small")) == ["30", "6 laid", "0 torn", "0 buried"]
  expect tab.texts(css(".cards p")) == ["High enough", "Quiet", "Quiet", "Capped", "Quiet"]
  expect tab.texts(css("#crest small")) == ["3.95 m"]

  tab.click("Clear the fence post")
  tab.click("Clear the crest")
  wait(400ms)
  expect tab.texts(css("#bags strong, #crest small")) == ["35", "3.60 m"]
}

test "Raise stops at six bags, and one Clear takes them all back" {
  set_time_limit(480s)
  tab = open_valley()
  tab.click("Pause")
  for _ in 0..6 { tab.click("Raise the crest") }
  wait(400ms)
  expect tab.texts(css("#bags strong, #crest small")) == ["30", "5.70 m"]
  expect tab.is_disabled("Raise the crest")

  tab.click("Clear the crest")
  wait(400ms)
  expect tab.texts(css("#bags strong, #crest small")) == ["36", "3.60 m"]
  expect tab.is_disabled("Clear the crest")
}

test "a pause holds the river still, but bags can be laid" {
  set_time_limit(480s)
  tab = open_valley()
  tab.click("Pause")
  before = tab.texts(css("#river strong"))
  tab.click("Ring the molehill")
  wait(3s)
  expect tab.texts(css("#river strong")) == before and figure(tab, "#bags strong") == 34

  tab.click("Play")
  wait(3s)
  expect tab.texts(css("#river strong")) != before
}

test "Next flood and Try again each set the pace to Play" {
  set_time_limit(900s)
  tab = open_first_night(6)
  expect tab.attribute("Pause", "aria-pressed") == "true"
  tab.click("Next flood")
  wait(400ms)
  expect tab.attribute("Play", "aria-pressed") == "true"

  tab.click("Hurry")
  expect test_tabs.becomes_true(30s, () => tab.is_visible("Try again"))
  tab.click("Hurry")
  expect tab.attribute("Hurry", "aria-pressed") == "true"
  tab.click("Try again")
  wait(400ms)
  expect tab.attribute("Play", "aria-pressed") == "true"
  expect tab.texts(css("#grains strong, #bags strong")) == ["556", "24"]
}

test "a click moves a bag from the pile to a stack, and a shift-click takes it back" {
  set_time_limit(480s)
  tab = open_valley()
  for _ in 0..3 { click_at(tab, 94.5, 1.0) }
  click_at(tab, 52.5, 17.0)
  click_at(tab, 10.0, 1.0)
  tab.key_down("shift")
  click_at(tab, 94.5, 1.0)
  tab.key_up("shift")
  point_at(tab, 112.5, 1.0)
  wait(1s)
  draw(tab)
  expect is_bag(color(tab, 94.5, 1.2)) and is_bag(color(tab, 94.5, 2.9))
  expect is_green(color(tab, 94.5, 4.6))
  expect is_bag(color(tab, 52.5, 19.1))

  // Three of the six bags in the pile's top course have gone.
  expect is_bag(color(tab, 156.8, 6.5)) and not is_bag(color(tab, 158.7, 6.5))

  // A pale ghost shows where the next one would go.
  expect color(tab, 112.5, 1.3).b > color(tab, 116.0, 1.3).b + 30
}

test "a right-click takes a bag back" {
  set_time_limit(480s)
  tab = open_valley()
  tab.click("Ring the bank toe")

  // That ring's right wall is in the middle of the picture, which is where this clicks.
  tab.right_click(css("canvas"))
  wait(400ms)
  expect tab.texts(css("#bags strong, #bags small")) == ["35", "1 laid", "0 torn", "0 buried"]
}

test "by night, a click on a tunnel fills it there, and other clicks and keys still move bags" {
  set_time_limit(900s)
  tab = open_first_night(6)
  figures = css(".at-toe p, .at-stump p, #grains strong, {bag_figures}")
  expect tab.texts(figures)
    == ["556", "24", "12 laid", "0 torn", "0 buried", "23.20 m of tunnel", "2.00 m of tunnel"]

  // The light hasn't got this far yet.
  click_cell(tab, 45.0, 11.0)
  wait(400ms)
  expect tab.texts(figures)
    == ["496", "23", "12 laid", "0 torn", "1 buried", "19.20 m of tunnel", "2.00 m of tunnel"]

  // The stump's lowest cell is (137, 3). These are 0.64 m and then just 0.60 m below it.
  click_cell(tab, 137.0, 6.2)
  point_at(tab, 137.5, -10.5)
  tab.press("enter")
  wait(400ms)
  expect tab.texts(css(bag_figures)) == ["21", "14 laid", "0 torn", "1 buried"]
  tab.key_down("shift")
  click_cell(tab, 137.0, 3.0)
  tab.key_up("shift")
  click_cell(tab, 137.0, 6.0)
  wait(400ms)
  expect tab.texts(figures)
    == ["466", "21", "13 laid", "0 torn", "2 buried", "19.20 m of tunnel", "No tunnel"]

  expect tab.has_text(css(".story"), "Click a tunnel to fill it there")
  tab.click("Next flood")
  wait(400ms)
  expect tab.is_visible("Click the field or the crest to lay a bag. Right-click takes one back.")
  expect not tab.has_text(css(".story"), "Click a tunnel")
}

test "the keyboard can build a tight ring, which no button does" {
  set_time_limit(480s)
  tab = open_valley()
  tab.press("tab")
  for key in ["left", "left", "enter", "right", "right", "enter"] { tab.press(key) }
  wait(1s)
  draw(tab)
  expect figure(tab, "#bags strong") == 34
  expect is_bag(color(tab, 82.5, 1.2)) and is_bag(color(tab, 88.5, 1.2))
}

test "the keyboard lays a bag in every place that takes one, and takes each back" {
  set_time_limit(480s)
  tab = open_valley()
  tab.click("Pause")
  tab.focus(css("canvas"))
  for _ in 0..12 { tab.press("left") }
  for _ in 0..26 {
    for key in ["enter", "right"] { tab.press(key) }
  }

  wait(400ms)
  expect tab.texts(css(".cards p"))[1..] == ["Capped", "Capped", "Capped", "Capped"]
  expect figure(tab, "#bags strong") == 10 and tab.texts(css("#crest small")) == ["3.95 m"]

  // Only one bag is taken from each place, so none is left only if they were all different.
  for _ in 0..26 {
    for key in ["backspace", "left"] { tab.press(key) }
  }

  wait(400ms)
  expect figure(tab, "#bags strong") == 36
}

test "Space and Delete work as Enter and Backspace do, and neither works with Ctrl or Alt" {
  set_time_limit(480s)
  tab = open_valley()
  tab.click("Pause")
  tab.focus(css("canvas"))
  for (keys, bags_left, condition) in [
    ("right space space", "34", "Capped"),
    ("ctrl+enter", "34", "Capped"),
    ("alt+backspace", "34", "Capped"),
    ("delete", "35", "Capped"),
    ("delete", "36", "Quiet"),
  ] {
    for key in keys.words() { tab.press(key) }
    wait(400ms)
    expect tab.texts(css("#bags strong, .at-toe p")) == [bags_left, condition]
  }
}
