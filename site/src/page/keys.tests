import shading { Vec2, vec2 }
import test_tabs { BrowserTab, css }
import ../rules/layout
import ../viewing { is_plaster, looks_like, open_garden }

with test_tabs

test "keys work the toolbar, and the field guide lists them" {
  set_time_limit(10m)
  tab = open_garden().tab
  for (key, label) in [
    ("4", "Slate mud"),
    ("s", "Sweep away"),
    ("p", "Play"),
    ("h", "Hurry"),
    ("i", "Peek inside the pots"),
  ] {
    expect tab.attribute(label, "aria-pressed") == "false"
    tab.press(key)
    expect tab.attribute(label, "aria-pressed") == "true"
  }

  tab.click("Field guide")
  expect tab.count(css(".guide li")) == 3
  tab.click(css("summary"))
  expect tab.has_text(css(".shortcuts"), "Sweep away")
}

// Each press goes two of the garden's units.
fn steer(tab: BrowserTab, from: Vec2, to: Vec2) {
  for (distance, back, forward) in [
    (to.x - from.x, "left", "right"),
    (to.y - from.y, "up", "down"),
  ] {
    for _ in 0..(distance.abs() / 2).round().to_int_clamped() {
      tab.press(if distance < 0 { back } else { forward })
    }
  }
}

test "with only a keyboard, the viewer puts out mud, sweeps it away and asks about a pot" {
  set_time_limit(40m)
  visit = open_garden()
  (tab, middle, mud) = (visit.tab, vec2(80, 50), vec2(86, 20))
  tab.press("4")
  steer(tab, middle, mud)
  tab.press("enter")
  visit.look()
  expect looks_like(visit.color_at(mud - vec2(0, 0.6)), 0x46709c)

  tab.press("s")
  tab.press("enter")
  visit.look()
  expect is_plaster(visit.color_at(mud - vec2(0, 0.6)))

  steer(tab, mud, layout.place_of(6))
  tab.press("enter")
  expect tab.texts(css("aside h2")) == ["Bea's jar"]
}
