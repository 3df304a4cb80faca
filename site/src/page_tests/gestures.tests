// Drags, pinches and the wheel, which move the view and do nothing else.
import random
import shading { Vec2, direction, vec2 }
import test_tabs { BrowserTab, css, wait }
import ../life/chance
import ../rules/layout
import ./helpers/framing { framing_of, middle_of }
import ./helpers/pointers { Pointer, pinch }
import ./helpers/visit { Visit, card_title, open_garden }

with test_tabs

fn is_near(a: Vec2, b: Vec2) -> Bool { (a - b).length() < 1 }

fn expect_no_tap(tab: BrowserTab) { expect card_title(tab) == [] and tab.is_disabled("Undo") }

test "a pinch with one finger on a nameplate zooms in, and the other finger sweeps nothing" {
  set_time_limit(10m)
  tab = open_garden(width: 390, height: 800, has_touch: true).tab
  (before, plate) = (framing_of(tab), middle_of(tab.bounding_box("About Cleo")))
  tab.click("Sweep away")
  pinch(tab, vec2(30, 525), plate, plate + vec2(40, -50))
  expect_no_tap(tab)
  expect framing_of(tab).scale > before.scale * 1.2
}

test "a drag from a nameplate slides the wall, and a plain tap there still opens her card" {
  set_time_limit(10m)
  tab = open_garden(width: 390, height: 800, has_touch: true).tab
  (before, plate) = (framing_of(tab), middle_of(tab.bounding_box("About Cleo")))
  Pointer.finger.drag(tab, plate, plate - vec2(100, 0))
  expect is_near(framing_of(tab).origin, before.origin - vec2(100, 0))
  expect_no_tap(tab)

  tab.tap("About Cleo")
  expect card_title(tab) == ["Wary Cleo"]
}

test "the wheel on a nameplate zooms in about that point" {
  set_time_limit(10m)
  tab = open_garden().tab
  (before, plate) = (framing_of(tab), middle_of(tab.bounding_box("About Dot")))
  tab.scroll_by("About Dot", 0.0, -100.0)
  wait(50ms)
  after = framing_of(tab)
  expect after.scale > before.scale * 1.1
  expect is_near(after.point_over(before.place_under(plate)), plate)
  expect_no_tap(tab)
}

// ## Wherever it begins

type Gesture = mouse_drag | finger_drag | still_finger | sliding_finger

// Makes the gesture at a point, and returns where what was there should end up, and by how much it
// should have grown. In a pinch, the other finger is at `other`.
fn Gesture.make(self, tab: BrowserTab, at: Vec2, other: Vec2) -> (Vec2, F32) {
  slid = at + (at - other) * 0.4
  match self {
    :mouse_drag => {
      Pointer.mouse.drag(tab, at, slid)
      (slid, 1)
    }
    :finger_drag => {
      Pointer.finger.drag(tab, at, slid)
      (slid, 1)
    }
    :still_finger => {
      pinch(tab, at, other, other + (other - at) * 0.4)
      (at, 1.4)
    }
    :sliding_finger => {
      pinch(tab, other, at, slid)
      (slid, 1.4)
    }
  }
}

fn turn_wheel(tab: BrowserTab, target: Str) {
  tab.scroll_by(target, 0.0, -200.0)
  wait(50ms)
}

// This leaves the view room to move each way.
fn go_closer(tab: BrowserTab) {
  if tab.is_enabled("Show all") { tab.click("Show all") }
  turn_wheel(tab, css("canvas"))
}

test "whatever a drag or a pinch begins on, the garden moves with it, and nothing is tapped" {
  set_time_limit(20m)
  Visit { tab, twin } = open_garden(has_touch: true)
  go_closer(tab)
  (before, gesture) = (framing_of(tab), each(Gesture.all))
  places = [twin.mothers[4].body.at, twin.cuckoos[0].body.at, layout.place_of(6), vec2(82, 38)]
  points = tab.bounding_boxes(css(".nameplate")).map(middle_of)
    + places.map(place => before.point_over(place))

  var rng = random.new(u64(Int(gesture)))
  for at in points {
    tab.click(if rng.chance(0.5) { "Sweep away" } else { "Caterpillars" })
    inward = (vec2(480, 300) - at).normalize_or_zero()
    other = at + inward.rotate(direction(chance.between(edit rng, -1, 1))) * 100
    (to, growth) = gesture.make(tab, at, other)

    after = framing_of(tab)
    expect_no_tap(tab)
    expect is_near(after.point_over(before.place_under(at)), to)
    expect (after.scale / before.scale - growth).abs() < 0.03
    go_closer(tab)
  }
}

test "on any nameplate, the wheel zooms as much as it does on the wall, and nothing is tapped" {
  set_time_limit(10m)
  Visit { tab, twin } = open_garden()
  before = framing_of(tab)
  turn_wheel(tab, css("canvas"))
  on_wall = framing_of(tab)
  for mother in twin.mothers {
    tab.click("Show all")
    plate = middle_of(tab.bounding_box("About {mother.name}"))
    turn_wheel(tab, "About {mother.name}")
    after = framing_of(tab)
    expect_no_tap(tab)
    expect is_near(after.point_over(before.place_under(plate)), plate)
    expect (after.scale - on_wall.scale).abs() < 0.01
  }
}
