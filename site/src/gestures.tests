// Drags, pinches and the wheel, which move the view and do nothing else.
import shading { Vec2, vec2 }
import test_tabs { BrowserTab, css, wait }
import ./viewing { card_title, framing_of, middle_of, open_garden }

with test_tabs

const window = css("body")

fn is_near(a: Vec2, b: Vec2) -> Bool { (a - b).length() < 1 }

fn expect_no_tap(tab: BrowserTab) { expect card_title(tab) == [] and tab.is_disabled("Undo") }

fn finger_drag(tab: BrowserTab, from: Vec2, to: Vec2) {
  tab.finger_down(window, F64(from.x), F64(from.y))
  tab.finger_move(window, F64(to.x), F64(to.y))
  tab.finger_up()
  wait(50ms)
}

// Two fingers come down in this order, and the second slides.
fn pinch(tab: BrowserTab, still: Vec2, from: Vec2, to: Vec2) {
  tab.finger_down(window, F64(still.x), F64(still.y), finger: 1)
  tab.finger_down(window, F64(from.x), F64(from.y), finger: 2)
  tab.finger_move(window, F64(to.x), F64(to.y), finger: 2)
  tab.finger_up(finger: 2)
  tab.finger_up(finger: 1)
  wait(50ms)
}

test "a pinch with one finger on a nameplate zooms in, and the other finger sweeps nothing" {
  set_time_limit(10m)
  tab = open_garden(width: 390, height: 800, has_touch: true).tab
  (before, plate) = (framing_of(tab), middle_of(tab.bounding_box("About Cleo")))
  tab.click("Sweep away")
  pinch(tab, vec2(30, 525), plate, plate + vec2(40, -50))
  expect_no_tap(tab)
  expect framing_of(tab).scale > before.scale * 1.2
}

test "a drag from a nameplate slides the wall, and a plain tap there still opens her card" {
  set_time_limit(10m)
  tab = open_garden(width: 390, height: 800, has_touch: true).tab
  (before, plate) = (framing_of(tab), middle_of(tab.bounding_box("About Cleo")))
  finger_drag(tab, plate, plate - vec2(100, 0))
  expect is_near(framing_of(tab).origin, before.origin - vec2(100, 0))
  expect_no_tap(tab)

  tab.tap("About Cleo")
  expect card_title(tab) == ["Wary Cleo"]
}

test "the wheel on a nameplate zooms in about that point" {
  set_time_limit(10m)
  tab = open_garden().tab
  (before, plate) = (framing_of(tab), middle_of(tab.bounding_box("About Dot")))
  tab.scroll_by("About Dot", 0.0, -100.0)
  wait(50ms)
  after = framing_of(tab)
  expect after.scale > before.scale * 1.1
  expect is_near(after.point_over(before.place_under(plate)), plate)
  expect_no_tap(tab)
}
