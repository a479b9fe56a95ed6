// Whole floods, played on the page. The tests in page/ each look at one side of it.
import test_tabs { css, wait }
import ./page/browsing {
  bag_figures, click_at, color, count_in, draw, figure, is_bright, is_dark_red, is_grain, is_lit,
  is_water, open_valley, press_rings, ways_on,
}

with test_tabs

test "the README's first flood is held, with its six Rings pressed at a person's speed" {
  set_time_limit(900s)
  tab = open_valley()
  for _ in 0..6 {
    wait(700ms)
    tab.click("Ring the bank toe")
  }

  tab.click("Hurry")
  wait(21s)
  expect tab.has_text(css(".story p"), "The bank held. The nearest tunnel stopped 5.10 m short")
  expect tab.texts(css("#bags strong, #crest p")) == ["24", "Too low"]
}

test "left alone, the bank falls, the farm floods, and the tunnel that did it is lit up" {
  set_time_limit(900s)
  tab = open_valley()
  wait(50s)
  draw(tab)
  expect count_in(tab, (60, -20), (64, -7), seen => is_lit(seen) and not is_grain(seen)) == 0

  wait(40s)
  draw(tab)
  for x in [30, 45, 62, 80] { expect 0 < count_in(tab, (x, -37), (x + 2, -7), is_lit) < 20 }
  expect color(tab, 160.0, -20.0).r < 70 and color(tab, 100.0, 38.0).r < 50
  expect color(tab, 52.0, 16.0).b > color(tab, 52.0, 16.0).r
  expect is_water(color(tab, 149.0, 6.0))
  expect tab.is_visible("The farm is flooded. This is the tunnel that brought the bank down.")
  expect tab.texts(css("#crest p")) == ["Fallen"]
  expect tab.texts(css(".at-toe p, .at-post p")) == ["30.20 m of tunnel", "5.20 m of tunnel"]
  expect tab.count(css(".urgent:not(#crest)")) == 0
  expect ways_on(tab) == ["Try again", "Start a new winter"]
  expect tab.is_disabled("Ring the bank toe")

  tab.click("Hurry")
  wait(6s)
  expect tab.texts(css("#river h2, #grains strong")) == ["Flood 1 of 3", "0"]
}

test "after the first flood is lost, Try again takes back the bags that were laid in it" {
  set_time_limit(900s)
  tab = open_valley()
  for label in ["Raise the crest", "Ring the old stump", "Hurry"] { tab.click(label) }
  expect test_tabs.becomes_true(30s, () => tab.is_visible("Try again"))
  expect tab.has_text(css(".story p"), "This is the tunnel that brought")
  expect figure(tab, "#bags strong") == 33

  tab.click("Try again")
  wait(400ms)
  expect tab.texts(css("#river h2, #grains strong, {bag_figures}, #crest small"))
    == ["Flood 1 of 3", "0", "36", "0 laid", "0 torn", "0 buried", "3.60 m"]
}

test "rings hold the first flood, and the next one is higher than the bank" {
  set_time_limit(900s)
  tab = open_valley()
  press_rings(tab, [6, 5, 4, 2])
  tab.click("Hurry")
  wait(14s)
  expect tab.is_visible("Sand is coming loose underground. A tunnel is growing.")
  wait(7s)
  expect tab.has_text(css(".story p"), "The bank held. The nearest tunnel stopped")
  expect tab.attribute("Play", "aria-pressed") == "true"
  expect ways_on(tab) == ["Next flood", "Start a new winter"]
  expect tab.texts(css("#river small, #crest.urgent p")) == ["Next crests at 3.72 m", "Too low"]

  // The gauge's arrow has moved up from 17 cells to 18.6.
  draw(tab)
  expect is_dark_red(color(tab, 29.0, 18.6)) and not is_dark_red(color(tab, 29.0, 17.0))

  missing = figure(tab, "#grains strong")
  tab.click("Next flood")
  wait(400ms)
  expect tab.texts(css("#river h2, #bags strong, #crest p")) == ["Flood 2 of 3", "2", "Too low"]
  expect figure(tab, "#grains strong") == missing > 0 and ways_on(tab).is_empty()
}

test "by night, Fill shortens the light, and Try again undoes it after the next flood is lost" {
  set_time_limit(900s)
  tab = open_valley()
  press_rings(tab, [6, 5, 4, 2])
  expect not tab.is_visible("Fill the bank toe")
  tab.click("Hurry")
  wait(21s)

  // Bags have moved, so the night outlasts its 30 seconds.
  tab.click("Hurry")
  wait(9s)
  tab.click("Pause")
  draw(tab)
  at_nightfall = tab.texts(css(".story p, .cards p, #grains strong, {bag_figures}"))
  expect tab.has_text(css(".story p"), "Each Fill buries one bag")
  expect count_in(tab, (72, -16), (76, -7), is_lit) > 0

  for _ in 0..2 { tab.click("Fill the bank toe") }
  draw(tab)
  expect count_in(tab, (72, -16), (76, -7), is_lit) == 0
  expect count_in(tab, (130, -12), (138, -7), is_bright) > 0
  expect tab.texts(css("#grains strong, {bag_figures}"))
    == ["157", "0", "34 laid", "0 torn", "2 buried"]
  expect tab.texts(css(".at-post p, .at-molehill p")) == ["3.00 m of tunnel", "1.60 m of tunnel"]
  expect tab.is_disabled("Fill the bank toe") and tab.is_disabled("Fill the fence post")

  tab.click("Clear the old stump")
  click_at(tab, 139.5, 1.0)
  wait(400ms)
  expect figure(tab, "#bags strong") == 3 and not tab.is_disabled("Fill the fence post")

  // These come in one frame, and are taken in their order.
  for label in ["Fill the fence post", "Next flood"] { tab.click(label) }
  draw(tab)
  expect tab.texts(css("#grains strong, {bag_figures}"))
    == ["112", "5", "31 laid", "0 torn", "0 buried"]
  expect count_in(tab, (130, -12), (138, -7), is_bright) == 0
  expect not tab.is_visible("Fill the bank toe")

  // The crest is too low for this flood.
  tab.click("Hurry")
  expect test_tabs.becomes_true(30s, () => tab.is_visible("Try again"))
  expect not tab.is_visible("Fill the bank toe") and tab.is_disabled("Clear the bank toe")
  tab.click("Try again")
  wait(400ms)
  expect tab.texts(css(".story p, .cards p, #grains strong, {bag_figures}")) == at_nightfall

  tab.click("Start a new winter")
  wait(400ms)
  expect tab.texts(css("#river h2, #grains strong, #bags strong")) == ["Flood 1 of 3", "0", "36"]
}
