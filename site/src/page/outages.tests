// What happens while the tab is hidden, or the GPU is missing.
import shading { Rgb }
import test_tabs { BrowserTab, css, wait }
import ./browsing { color, count_in, draw, figure, is_red, is_sand, is_water, open_valley }

with test_tabs

fn is_rising(tab: BrowserTab) -> Bool {
  before = tab.texts(css("#river strong"))
  wait(1s)
  tab.texts(css("#river strong")) != before
}

// Colors from all over the picture, except the buried sand, whose streaks start again.
fn colors_above_sand(tab: BrowserTab) -> List<Rgb> {
  List
    .filled_by(45, k => F64(k * 4 + 1) + 0.5)
    .flat_map(x => [-4.0, 1.0, 6.5, 30.0].map(y => color(tab, x, y)))
}

test "the flood waits while the tab is hidden" {
  set_time_limit(480s)
  tab = open_valley()
  wait(4400ms)
  tab.hide()
  wait(1m)
  tab.show()
  wait(500ms)
  river = tab.texts(css("#river strong"))[0].cut(' ').0.to_float() else panic("it's in meters")
  expect 0.6 < river < 1.2 and figure(tab, "#grains strong") == 0
}

test "without a GPU, the page says what it needs" {
  tab = test_tabs.open_tab("/")
  expect tab.is_visible("This page needs WebGPU.")
}

test "the river rises, and goes on rising after the GPU has been lost" {
  set_time_limit(480s)
  tab = open_valley()
  wait(9s)
  tab.lose_gpu()
  wait(3s)
  expect tab.is_visible("This page needs WebGPU.")
  wait(6s)
  draw(tab)
  expect is_water(color(tab, 10.0, 5.0))
  expect count_in(tab, (16, 6), (20, 18), is_red) > 0
}

test "the flood goes on if the GPU was lost and found while the tab was hidden" {
  set_time_limit(480s)
  tab = open_valley()
  wait(3s)
  tab.hide()
  tab.lose_gpu()
  wait(20s)
  tab.show()
  expect is_rising(tab)
}

test "the game outlives its GPU, whichever of a loss's moments the tab is in view for" {
  set_time_limit(480s)
  (sees_it_go, sees_it_return) = (each(true, false), each(true, false))
  tab = open_valley()
  tab.click("Ring the bank toe")
  wait(3s)
  for missing_for in [0s, 3s] {
    if not sees_it_go { tab.hide() }
    tab.lose_gpu(missing_for)
    wait(1s)
    if sees_it_return { tab.show() } else { tab.hide() }
    wait(4s)
    tab.show()
    expect is_rising(tab) and figure(tab, "#bags strong") == 34
  }
}

test "a boil's heap is still there after the GPU has been lost" {
  set_time_limit(480s)
  tab = open_valley()
  wait(24s)
  tab.click("Pause")
  tab.lose_gpu()
  wait(8s)
  draw(tab)
  expect is_sand(color(tab, 87.2, 1.0))
}

test "a paused picture is the same after the GPU has been lost, by day or by night" {
  set_time_limit(900s)
  is_night = each(false, true)
  tab = open_valley()
  tab.click("Ring the fence post")
  tab.click("Hurry")
  wait(if is_night { 24s } else { 7s })
  tab.click("Pause")
  wait(1s)
  expect tab.is_visible("Try again") == is_night
  draw(tab)
  before = colors_above_sand(tab)

  tab.lose_gpu()
  wait(8s)
  draw(tab)
  expect colors_above_sand(tab) == before
}
