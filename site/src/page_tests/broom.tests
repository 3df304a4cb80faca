// Which supply a tap with the broom takes.
import shading { Vec2, vec2 }
import test_tabs
import ./helpers/colors {
  blossom, is_plaster, looks_like, plum, shows_lump_at_pixel, slate, terracotta,
}
import ./helpers/visit { Visit, card_title, open_garden }

with test_tabs

// In the window that `arrange` opens, one of the garden's units covers this many pixels.
const scale: F32 = 8

// Opens the page afresh, puts these things out and picks up the broom.
fn arrange(things: [(Str, Vec2)]) -> Visit {
  visit = open_garden(width: 1280, height: 800)
  for (label, point) in things {
    visit.tab.click(label)
    visit.tap_pixel(point)
  }

  visit.tab.click("Sweep away")
  visit
}

fn sweep_and_look(visit: Visit, point: Vec2) {
  visit.tap_pixel(point)
  visit.look()
}

fn is_bare(visit: Visit, point: Vec2) -> Bool { is_plaster(visit.color_at_pixel(point)) }

test "of two lumps side by side, the broom takes the one that's tapped, or else the nearer" {
  set_time_limit(40m)
  (left, right) = (vec2(640, 160), vec2(704, 160))
  visit = arrange([("Terracotta mud", left), ("Slate mud", right)])
  sweep_and_look(visit, vec2(668, 260))
  expect shows_lump_at_pixel(visit, left, scale, terracotta)
    and shows_lump_at_pixel(visit, right, scale, slate)

  sweep_and_look(visit, each(vec2(652, 160), vec2(668, 196)))
  expect is_bare(visit, left) and shows_lump_at_pixel(visit, right, scale, slate)
}

test "the broom takes a sprig by its middle or the tip of a leaf, and leaves the mud beside it" {
  set_time_limit(40m)
  (sprig, label, hex, lump, tapped) = each(
    (vec2(1064, 360), "Plum mud", plum, vec2(1116, 360), vec2(1064, 360)),
    (vec2(640, 160), "Slate mud", slate, vec2(716, 168), vec2(679, 168)),
  )
  visit = arrange([("Caterpillars", sprig), (label, lump)])
  visit.look()
  expect looks_like(visit.color_at_pixel(sprig), blossom)

  sweep_and_look(visit, tapped)
  expect not looks_like(visit.color_at_pixel(sprig), blossom)
    and shows_lump_at_pixel(visit, lump, scale, hex)
}

test "the broom takes the top of a pile, and then what was under it" {
  set_time_limit(40m)
  (under, top) = (vec2(640, 160), vec2(656, 160))
  visit = arrange([("Terracotta mud", under), ("Slate mud", top)])
  sweep_and_look(visit, vec2(644, 160))
  expect shows_lump_at_pixel(visit, under, scale, terracotta) and is_bare(visit, top + vec2(22, 0))

  sweep_and_look(visit, vec2(644, 160))
  expect is_bare(visit, under)
}

test "the broom's aim holds close up, and a tap on a pot opens its card and sweeps nothing" {
  set_time_limit(40m)
  visit = arrange([("Terracotta mud", vec2(640, 256)), ("Slate mud", vec2(704, 256))])

  // The slate is within the broom's reach of this side of Bea's first jar.
  visit.tap_pixel(vec2(750, 236))
  expect card_title(visit.tab) == ["Bea's jar"]

  visit.tab.click("Zoom in")
  sweep_and_look(visit, vec2(664, 112))
  expect is_bare(visit, vec2(640, 112))
    and shows_lump_at_pixel(visit, vec2(768, 112), 2 * scale, slate)
}
