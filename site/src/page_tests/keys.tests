// The shortcuts, the cross and Enter.
import shading { Vec2, vec2 }
import test_tabs { BrowserTab, css, wait }
import ../rules/layout
import ./helpers/colors { shows_lump, shows_no_lump, slate }
import ./helpers/framing { framing_of, middle_of }
import ./helpers/visit { card_title, open_garden }

with test_tabs

test "keys work the toolbar, and the field guide lists them" {
  set_time_limit(10m)
  tab = open_garden().tab
  for (key, label) in [
    ("4", "Slate mud"),
    ("s", "Sweep away"),
    ("p", "Play"),
    ("h", "Hurry"),
    ("i", "Peek inside the pots"),
  ] {
    expect tab.attribute(label, "aria-pressed") == "false"
    tab.press(key)
    expect tab.attribute(label, "aria-pressed") == "true"
  }

  tab.click("Field guide")
  expect tab.count(css(".guide li")) == 3
  tab.click(css("summary"))
  expect tab.has_text(css(".shortcuts"), "Sweep away")
}

// Each press goes two of the garden's units.
fn steer(tab: BrowserTab, from: Vec2, to: Vec2) {
  for (distance, back, forward) in [
    (to.x - from.x, "left", "right"),
    (to.y - from.y, "up", "down"),
  ] {
    for _ in 0..(distance.abs() / 2).round().to_int_clamped() {
      tab.press(if distance < 0 { back } else { forward })
    }
  }
}

test "with only a keyboard, the viewer puts out mud, sweeps it away and asks about a pot" {
  set_time_limit(40m)
  visit = open_garden()
  (tab, middle, mud) = (visit.tab, vec2(80, 50), vec2(86, 20))
  tab.press("4")
  steer(tab, middle, mud)
  tab.press("enter")
  visit.look()
  expect shows_lump(visit, mud, slate)

  tab.press("s")
  tab.press("enter")
  visit.look()
  expect shows_no_lump(visit, mud)

  steer(tab, mud, layout.place_of(6))
  tab.press("enter")
  expect card_title(tab) == ["Bea's jar"]
}

test "at any zoom, the arrow keys reach every edge of the garden, and the view follows them" {
  set_time_limit(20m)
  tab = open_garden().tab
  for _ in 0..3 {
    for key in ["left", "up", "right", "down"] {
      tab.key_down(key)
      for _ in 0..80 { tab.key_repeat(key) }
      tab.key_up(key)
      wait(50ms)

      cross = tab.bounding_box(css(".cross"))
      expect 0.0 <= cross.x <= 960.0 - cross.width and 0.0 <= cross.y <= 600.0 - cross.height
      expect not tab.bounding_boxes(css(".toolbar, .masthead")).any(box => box.overlaps(cross))

      place = framing_of(tab).place_under(middle_of(cross))
      expect match key {
        "left" => place.x < 5
        "up" => place.y < 19
        "right" => place.x > 155
        else => place.y > 87
      }
    }

    if tab.is_enabled("Zoom in") { tab.click("Zoom in") }
  }
}

test "Enter on a button presses it, and doesn't tap the wall" {
  set_time_limit(10m)
  tab = open_garden().tab
  for _ in 0..14 { tab.press("up") }
  tab.press_in("Slate mud", "enter")
  expect tab.attribute("Slate mud", "aria-pressed") == "true" and tab.is_visible(css(".hint"))

  tab.press("up")
  tab.press("enter")
  expect not tab.is_visible(css(".hint"))
}

// ## Enter at the cross

test "Enter with the cross on a nameplate opens her card, as it does with the focus on one" {
  set_time_limit(10m)
  visit = open_garden()
  tab = visit.tab
  visit.back("Ada")
  steer(tab, vec2(80, 50), vec2(100, 54))
  tab.press("enter")
  expect card_title(tab) == ["Watchful Dot"] and visit.basket() == ["42", "32"]

  tab.click("Close")
  tab.click("About Bea")
  expect tab.count(css(".cross")) == 0
  tab.press_in("About Dot", "enter")
  expect card_title(tab) == ["Watchful Dot"]
}

// Returns all that the page shows after a tap, and takes the tap back.
fn take_screen(tab: BrowserTab) -> Text {
  screen = tab.screen()
  for key in ["z", "escape"] { tab.press(key) }
  screen
}

test "on the wall, a nameplate or a card, Enter does just what a click at the cross does" {
  set_time_limit(20m)
  visit = open_garden()
  tab = visit.tab

  // These leave Ada's nameplate no gap. The last is undone, so that Undo shows the next tap.
  tab.press("4")
  for x in [26, 40, 54, 68, 80, 140] { visit.tap(vec2(F32(x), 35.8)) }
  tab.press("z")
  plate = middle_of(tab.bounding_box(css(".see-through"))) / 6
  row = List.filled_by(9, k => vec2((plate.x / 2).round() * 2 + F32(k) * 4 - 16, 34))

  // After that row come Dot's nameplate, a pot, bare wall, a card's text and its button to close.
  places = row + [vec2(100, 54), vec2(96, 30), vec2(148, 50), vec2(140, 24), vec2(154, 14)]
  tab.press(each("c", "s"))
  var at = vec2(80, 50), taps = List<(Vec2, Text)>()
  for place in places {
    tab.press_in("About Edie", "enter")
    steer(tab, at, place)
    at = place
    point = middle_of(tab.bounding_box(css(".cross")))
    tab.press("enter")
    taps.push((point, take_screen(tab)))
  }

  for (point, screen) in taps {
    tab.press_in("About Edie", "enter")
    visit.tap_pixel(point)
    expect take_screen(tab) == screen
  }

  expect Set.of(taps.map(((_, screen)) => screen)).size >= 6
}

test "if the wheel has taken the cross out of view, Enter brings it back and taps there" {
  set_time_limit(10m)
  tab = open_garden().tab
  steer(tab, vec2(80, 50), vec2(148, 50))
  for _ in 0..2 { tab.scroll_by("About Ada", 0.0, -200.0) }
  expect tab.bounding_box(css(".cross")).x > 960.0

  tab.press("enter")
  wait(50ms)
  expect tab.bounding_box(css(".cross")).x < 960.0 and tab.is_enabled("Undo")
}

fn hold_enter(tab: BrowserTab, repeats: Int) {
  tab.key_down("enter")
  for _ in 0..repeats { tab.key_repeat("enter") }
  tab.key_up("enter")
}

test "holding Enter puts out one sprig, and pressing it again puts out another" {
  set_time_limit(10m)
  visit = open_garden()
  visit.back("Ada")
  steer(visit.tab, vec2(80, 50), vec2(80, 26))
  hold_enter(visit.tab, 3)
  expect visit.basket() == ["42", "24"]

  visit.tab.press("enter")
  expect visit.basket() == ["42", "16"]
}

test "with any tool, or on a button, Enter does the same however long it's held" {
  set_time_limit(20m)
  visit = open_garden()
  tab = visit.tab
  visit.back("Ada")

  // The broom has a heap of two to sweep, and there's nothing to undo.
  for _ in 0..3 { visit.tap(vec2(148, 50)) }
  tab.press("z")

  // The last place is on the button that closes a card.
  heap = vec2(148, 50)
  var at = vec2(80, 50)
  for (tool, place) in [("c", heap), ("4", heap), ("s", heap), ("c", vec2(154, 14))] {
    steer(tab, at, place)
    at = place
    tab.press(tool)
    var screens = List<Text>()
    for repeats in [0, 1, 2, 9] {
      tab.press_in("About Edie", "enter")
      tab.focus(css("canvas"))
      before = tab.screen()
      hold_enter(tab, repeats)
      screens.push(take_screen(tab))
      expect screens.last() != before and screens.last() == screens[0]
    }
  }
}
