// That a tooltip hides nothing that's needed, and takes no click.
import test_tabs { BoundingBox, BrowserTab, css, role, wait }
import ./browsing { bag_figures, figure, open_first_night, open_valley }

with test_tabs

fn show_tooltip(tab: BrowserTab, button: Str) {
  tab.hover(css("h2", text: "Crest"))
  wait(400ms)
  tab.hover(button)
  wait(400ms)
  expect tab.is_visible(role(:tooltip))
}

fn show_tooltip_by_keys(tab: BrowserTab, button: Str) {
  tab.hover(css("h2", text: "Crest"))
  tab.press_in(button, "shift+tab")
  tab.press("tab")
  wait(400ms)
}

// The middle of the part that two boxes share.
fn meeting_point(a: BoundingBox, b: BoundingBox) -> (F64, F64) {
  (
    (max(a.x, b.x) + min(a.x + a.width, b.x + b.width)) / 2.0,
    (max(a.y, b.y) + min(a.y + a.height, b.y + b.height)) / 2.0,
  )
}

test "Fill's tooltip hides no tunnel's length, and blocks no button that it lies over" {
  set_time_limit(900s)
  tab = open_first_night(6)
  tooltip = css("[role=tooltip]")
  for (width, height) in [(1400, 800), (1024, 768), (390, 800), (900, 420)] {
    tab.resize(width, height)
    for name in ["old stump", "fence post", "bank toe"] {
      tab.hover(css("canvas"))
      wait(400ms)
      tab.hover("Fill the {name}")
      wait(400ms)
      expect tab.has_text(tooltip, "Bury a bag")
      tip = tab.bounding_box(tooltip)
      expect not tab.bounding_boxes(css(".cards p")).any(length => length.overlaps(tip))
    }
  }

  expect tab.bounding_box("Cap the bank toe").overlaps(tab.bounding_box(tooltip))
  tab.click("Cap the bank toe")
  wait(400ms)
  expect figure(tab, "#bags strong") == 23
}

test "with Cap's tooltip showing, one click on Fill buries a bag" {
  set_time_limit(900s)
  (width, height) = each((1200, 700), (1024, 768), (1280, 551))
  tab = open_first_night(6)
  tab.resize(width, height)
  show_tooltip(tab, "Cap the fence post")
  tab.click("Fill the fence post")
  wait(400ms)
  expect tab.texts(css("#grains strong, .at-post p")) == ["496", "1.40 m of tunnel"]
  expect tab.has_text(css("#bags"), "1 buried")
}

test "with Cap's tooltip showing, one click on Ring lays its two bags" {
  set_time_limit(480s)
  tab = open_valley()
  tab.resize(600, 900)
  show_tooltip(tab, "Cap the fence post")
  tab.click("Ring the fence post")
  wait(400ms)
  expect tab.texts(css(bag_figures)) == ["34", "2 laid", "0 torn", "0 buried"]
}

test "no tooltip stays over a button that the pointer has moved to, however it was brought up" {
  set_time_limit(900s)
  tab = open_first_night(6)
  var moves = 0
  for (width, height) in [(1200, 700), (375, 553), (568, 320)] {
    tab.resize(width, height)

    // There's one button for each tooltip, since the outlets' cards are all alike.
    for name in [
      "Raise the crest",
      "Fill the fence post",
      "Ring the fence post",
      "Cap the fence post",
      "Clear the bank toe",
    ] {
      show_tooltip(tab, name)
      tip = tab.bounding_box(role(:tooltip))
      for box in tab.bounding_boxes(css("button")).filter(box => box.overlaps(tip)) {
        for is_by_keys in [false, true] {
          if is_by_keys { show_tooltip_by_keys(tab, name) } else { show_tooltip(tab, name) }
          expect tab.bounding_box(role(:tooltip)) == tip
          (x, y) = meeting_point(box, tip)
          tab.point_at(css("body"), x, y)
          wait(400ms)
          expect not (tab.is_visible(role(:tooltip))
            and tab.bounding_box(role(:tooltip)).overlaps(box))
          moves += 1
        }
      }
    }
  }

  expect moves >= 10
}
