// What the picture shows.
import test_tabs { BrowserTab, css, wait }
import ./browsing {
  color, count_in, draw, figure, is_bag, is_earth, is_grain, is_green, is_red, is_sand, is_streak,
  is_water, open_first_night, open_valley, outlet_names, point_at, press_rings,
}

with test_tabs

// Whether there's a white ring round a cell's middle.
fn is_marked(tab: BrowserTab, column: F64, row: F64) -> Bool {
  [(-1.5, 0.0), (1.5, 0.0), (0.0, -1.5), (0.0, 1.5)].all(((x, y)) => {
    seen = color(tab, column + 0.5 + x, -7.5 - row + y)
    min(seen.r, min(seen.g, seen.b)) > 200
  })
}

test "the first screen shows the river, the bank, the field and the layers under it" {
  set_time_limit(480s)
  tab = open_valley()
  draw(tab)
  expect is_water(color(tab, 10.0, -3.0)) and is_green(color(tab, 10.0, 5.0))
  expect is_earth(color(tab, 52.0, 16.0)) and not is_earth(color(tab, 52.0, 24.0))
  expect is_green(color(tab, 95.0, -0.2))
  expect is_earth(color(tab, 95.0, -5.0))
  expect is_sand(color(tab, 95.0, -11.0))
  expect is_earth(color(tab, 52.0, -9.0))
  expect color(tab, 5.0, -42.0).r < 70

  // These are the roof, the boat, the gauge's arrow at the forecast, the farmer and the stump.
  expect is_red(color(tab, 170.0, 10.0)) and is_red(color(tab, 18.0, 1.6))
  expect is_red(color(tab, 29.0, 17.0))
  expect color(tab, 149.2, 2.5).r > 200 and is_earth(color(tab, 141.5, 1.5))

  // The sheep and the ducks are the only white things in the meadow.
  expect color(tab, 110.3, 7.0).b > 170 and color(tab, 7.0, 1.6).r > 200
}

test "seepage runs under the bank, and boils up at its toe with grains of sand" {
  set_time_limit(480s)
  tab = open_valley()
  wait(24s)
  draw(tab)
  expect count_in(tab, (46, -30), (54, -14), is_streak) > 0
  expect count_in(tab, (74, -11), (86, -7), is_grain) > 0
  expect count_in(tab, (82, 2), (89, 6), is_grain) > 0
  expect count_in(tab, (116, -11), (123, -7), is_grain) == 0
  expect is_sand(color(tab, 87.2, 1.0))

  // The molehill hasn't burst, so its crack is only partly full, and it has no heap.
  expect is_water(color(tab, 121.5, -6.9)) and not is_water(color(tab, 121.5, -0.2))
  expect is_green(color(tab, 121.5, 3.0)) and not is_green(color(tab, 85.5, 3.0))
}

test "a ring fills with a pool, and the grains on the page add up" {
  set_time_limit(480s)
  tab = open_valley()
  press_rings(tab, [2])
  wait(600ms)
  draw(tab)

  // While the ring is dry, its far wall shows in shadow.
  far_wall = color(tab, 84.0, 3.2)
  expect color(tab, 79.5, 2.9).r > far_wall.r > far_wall.g > far_wall.b > 90

  wait(24s)
  draw(tab)
  expect is_water(color(tab, 82.0, 2.8)) and is_green(color(tab, 96.0, 2.8))
  expect is_bag(color(tab, 79.5, 2.9)) and is_bag(color(tab, 91.5, 2.9))

  expect tab.texts(css("#river strong, .at-toe p")) == ["3.40 m", "Carrying sand"]
  expect figure(tab, "#grains strong") == figure(tab, "#grains small")
  expect figure(tab, "#grains small:first-of-type")
    == figure(tab, ".cards section:not(#crest) small")
  expect figure(tab, ".at-toe small") > 10
}

test "caps on every weak spot glow with the strain, until one is blown off" {
  set_time_limit(480s)
  tab = open_valley()
  for name in outlet_names { tab.click("Cap the {name}") }
  expect test_tabs.becomes_true(20s, () => tab.texts(css(".at-toe p")) == ["About to burst"])
  wait(1s)
  draw(tab)
  expect count_in(tab, (84, -5), (87, -2), seen => is_red(seen) and seen.r > 160) > 0
  expect is_bag(color(tab, 85.5, 1.2))

  wait(4s)
  draw(tab)
  expect figure(tab, "#bags small:nth-of-type(2)") > 0 and figure(tab, "#bags strong") == 32
  expect count_in(tab, (84, -5), (87, -2), seen => is_red(seen) and seen.r > 160) == 0
}

test "a big heap is there at dawn, inside the ring that was built round it by night" {
  set_time_limit(900s)
  tab = open_valley()
  press_rings(tab, [4, 4])
  tab.click("Hurry")
  wait(22s)
  press_rings(tab, [0, 0, 4])
  tab.click("Next flood")
  wait(3s)
  draw(tab)
  expect tab.texts(css(".at-molehill small")) == ["502 grains"]
  expect is_sand(color(tab, 118.5, 6.0)) and is_sand(color(tab, 124.5, 6.0))
  expect is_green(color(tab, 112.5, 1.0)) and is_green(color(tab, 130.5, 1.0))
}

test "the chosen place still shows when the pile is empty" {
  set_time_limit(480s)
  tab = open_valley()
  press_rings(tab, [6, 6, 6])
  tab.press_in(css("canvas"), "right")
  wait(1s)
  draw(tab)
  expect color(tab, 85.5, 1.0).r < color(tab, 103.5, 1.0).r - 40
}

test "the pointer on a tunnel marks the spot and hides the ghost bag, only while Fill works" {
  set_time_limit(900s)
  tab = open_first_night(6)
  draw(tab)
  (bare, bare_beside) = (color(tab, 136.5, 1.3), color(tab, 133.5, 1.3))

  // The stump's lowest cell is (137, 3), and the light hasn't got there yet.
  point_at(tab, 137.5, -14.0)
  draw(tab)
  expect not is_marked(tab, 137.0, 3.0) and color(tab, 136.5, 1.3) != bare
  point_at(tab, 137.5, -13.0)
  draw(tab)
  expect is_marked(tab, 137.0, 3.0) and color(tab, 136.5, 1.3) == bare

  // The arrow keys bring the ghost back, until the pointer moves.
  tab.press_in(css("canvas"), "left")
  draw(tab)
  expect is_marked(tab, 137.0, 3.0) and color(tab, 133.5, 1.3) != bare_beside
  point_at(tab, 137.5, -12.8)
  draw(tab)
  expect color(tab, 136.5, 1.3) == bare and color(tab, 133.5, 1.3) == bare_beside

  tab.hover(css(".at-toe h2"))
  draw(tab)
  expect not is_marked(tab, 137.0, 3.0)

  // The crest is too low for the next flood.
  for label in ["Next flood", "Hurry"] {
    tab.click(label)
    point_at(tab, 137.5, -10.5)
    draw(tab)
    expect not is_marked(tab, 137.0, 3.0)
  }

  expect test_tabs.becomes_true(30s, () => tab.is_visible("Try again"))
  draw(tab)
  expect not is_marked(tab, 137.0, 3.0)
}
