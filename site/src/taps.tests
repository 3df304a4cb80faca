// What a tap does while the wasps are moving.
import shading { Vec2, vec2 }
import test_tabs { BrowserTab, css, wait }
import ./viewing { Visit, card_title, open_garden }

with test_tabs

type Pointer = mouse | finger

fn Pointer.press(self, tab: BrowserTab, point: Vec2) {
  if self == :finger {
    return tab.finger_down(css("body"), F64(point.x), F64(point.y))
  }

  tab.point_at(css("body"), F64(point.x), F64(point.y))
  tab.pointer_down()
}

fn Pointer.lift(self, tab: BrowserTab) {
  if self == :finger { tab.finger_up() } else { tab.pointer_up() }
}

// Sets time going with a key, and at once holds the pointer down.
fn hold(tab: BrowserTab, key: Str, pointer: Pointer, point: Vec2, time: Duration) {
  tab.press(key)
  pointer.press(tab, point)
  wait(time)
  pointer.lift(tab)
}

// Ada is backed, so that the basket shows what a tap has spent.
fn open_with_basket() -> Visit {
  visit = open_garden()
  visit.back("Ada")
  expect visit.twin.date.tick == 8583 and visit.basket() == ["42", "32"]
  visit
}

test "a press on Edie opens her card and spends nothing, though she has flown on" {
  set_time_limit(10m)
  (key, pointer, time) = each(
    ("p", Pointer.mouse, 170ms),
    ("p", Pointer.mouse, 2s),
    ("h", Pointer.mouse, 80ms),
    ("p", Pointer.finger, 170ms),
  )
  visit = open_with_basket()
  hold(visit.tab, key, pointer, vec2(359, 361), time)
  expect card_title(visit.tab) == ["Wary Edie"]
  expect visit.basket() == ["42", "32"] and visit.tab.is_disabled("Undo")
}

test "a press on Fern with the broom opens her card, and leaves the sprig that she was over" {
  set_time_limit(10m)
  var visit = open_with_basket()
  visit.tab.click("Sweep away")
  visit.play_until(colony => colony.date.tick == 8600)
  hold(visit.tab, "p", :mouse, vec2(855, 464), 200ms)
  expect card_title(visit.tab) == ["Bold Fern"] and visit.tab.is_disabled("Undo")
}

test "a press on bare wall puts out a sprig as it lifts, though Edie has flown there" {
  set_time_limit(10m)
  visit = open_with_basket()
  visit.tab.press("p")
  Pointer.mouse.press(visit.tab, vec2(430, 445))
  wait(500ms)
  expect visit.basket() == ["42", "32"]

  Pointer.mouse.lift(visit.tab)
  expect visit.basket() == ["42", "24"] and card_title(visit.tab) == []
}
