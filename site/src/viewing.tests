// Helpers for tests that open the page and look at its picture.
import shading { Vec2 }
import test_tabs { BrowserTab, TestColor, css, open_blank_tab, wait }
import ./life/colony { Colony }
import ./page/game

// At this size, one of the garden's units covers six pixels.
const scale = 6.0

// The world is the same on every run, so a test keeps a `twin` of the page's, which says where to
// look.
pub data Visit { tab: BrowserTab, twin: Colony }

pub fn open_garden() -> Visit {
  tab = open_blank_tab()
  tab.add_gpu()
  tab.resize(960, 600)
  tab.visit("/")
  wait(60ms)
  var twin = game.opening_scene()
  for _ in 0..3 { twin.step() }
  Visit { tab, twin }
}

pub fn Visit.color_at(self, place: Vec2) -> TestColor {
  @tab.color_at(css("canvas"), F64(place.x) * scale, F64(place.y) * scale)
}

// Whether a color in the picture could be this one, allowing for the warm light and for shading.
pub fn looks_like(seen: TestColor, hex: u32) -> Bool {
  wanted = TestColor { r: Int(hex >> 16), g: Int((hex >> 8) & 255), b: Int(hex & 255) }
  (seen_sum, wanted_sum) = (seen.r + seen.g + seen.b + 1, wanted.r + wanted.g + wanted.b)
  redness = seen.r * 100 / seen_sum - wanted.r * 100 / wanted_sum
  blueness = seen.b * 100 / seen_sum - wanted.b * 100 / wanted_sum
  redness.abs() <= 5 and blueness.abs() <= 5 and wanted_sum * 3 / 5 < seen_sum < wanted_sum * 5 / 4
}

pub fn is_jewel(seen: TestColor) -> Bool { max(seen.g, seen.b) > seen.r + 40 }
