// Helpers for tests that open the page and look at its picture.
import shading { Vec2 }
import test_tabs { BrowserTab, TestColor, css, open_blank_tab, wait }
import ./life/colony { Colony }
import ./page/game
import ./rules/calendar

// In the usual window, one of the garden's units covers six pixels.
const scale = 6.0

// The world is the same on every run, so a test keeps a `twin` of the page's, which says where to
// look.
pub data Visit { tab: BrowserTab, twin: Colony }

// Opens the page, and pauses it. Drawing is slow in a test, so it's off until `look` is called.
pub fn open_garden(width: Int = 960, height: Int = 600, has_touch: Bool = false) -> Visit {
  tab = open_blank_tab()
  tab.add_gpu()
  if has_touch { tab.add_touch_screen() }
  tab.resize(width, height)
  tab.set_gpu_drawing(false)
  tab.visit("/")
  wait(50ms)
  var visit = Visit { tab, twin: game.opening_scene() }
  visit.pause()
  visit
}

pub fn Visit.reload(edit self) {
  @tab.reload()
  wait(50ms)
  @twin = game.opening_scene()
  @pause()
}

fn Visit.tick(self) -> Int {
  @tab.value(css("progress")).to_int() else panic("no progress is shown")
}

fn Visit.pause(edit self) {
  @tab.click("Pause")
  tick = @tick()
  while @twin.date.tick != tick { @twin.step() }
}

// Plays on until something is true of the world, and pauses there.
pub fn Visit.play_until(edit self, is_reached: fn(Colony) -> Bool) {
  @pause()
  var ahead = copy @twin, ticks = 0
  while not is_reached(ahead) {
    ahead.step()
    ticks += 1
    if ticks > 2 * calendar.summer_ticks { panic("it never happened") }
  }

  // Most of the way goes by in a hurry, and the last of it a tick at a time.
  if ticks > 120 {
    @tab.click("Hurry")
    @tab.set_frame_rate(10)
    wait(1s * (ticks - 120) / 300)
    @tab.set_frame_rate(60)
  }

  @tab.click("Play")
  while @tick() != ahead.date.tick { wait(8ms) }
  @twin = ahead
  @pause()
}

pub fn Visit.back(self, name: Str) {
  @tab.click("About {name}")
  @tab.click("Back her")
  @tab.click("Close")
}

// The pellets and the caterpillars, or nothing if there's no basket.
pub fn Visit.basket(self) -> List<Text> { @tab.texts(css(".basket b")) }

// Draws the picture as it is now, once any bursts have cleared.
pub fn Visit.look(self, after: Duration = 1200ms) {
  wait(after)
  @tab.set_gpu_drawing(true)
  wait(34ms)
  @tab.set_gpu_drawing(false)
}

pub fn Visit.point_at(self, place: Vec2) {
  @tab.point_at(css("canvas"), F64(place.x) * scale, F64(place.y) * scale)
}

pub fn Visit.tap(self, place: Vec2) { @tap_pixel(place * F32(scale)) }

pub fn Visit.tap_pixel(self, point: Vec2) {
  @tab.point_at(css("canvas"), F64(point.x), F64(point.y))
  @tab.pointer_down()
  @tab.pointer_up()
}

pub fn Visit.color_at_pixel(self, point: Vec2) -> TestColor {
  @tab.color_at(css("canvas"), F64(point.x), F64(point.y))
}

pub fn Visit.color_at(self, place: Vec2) -> TestColor { @color_at_pixel(place * F32(scale)) }

// Whether a color in the picture could be this one, allowing for the warm light and for shading.
pub fn looks_like(seen: TestColor, hex: u32) -> Bool {
  wanted = TestColor { r: Int(hex >> 16), g: Int((hex >> 8) & 255), b: Int(hex & 255) }
  (seen_sum, wanted_sum) = (seen.r + seen.g + seen.b + 1, wanted.r + wanted.g + wanted.b)
  redness = seen.r * 100 / seen_sum - wanted.r * 100 / wanted_sum
  blueness = seen.b * 100 / seen_sum - wanted.b * 100 / wanted_sum
  redness.abs() <= 5 and blueness.abs() <= 5 and wanted_sum * 3 / 5 < seen_sum < wanted_sum * 5 / 4
}

pub fn is_jewel(seen: TestColor) -> Bool { max(seen.g, seen.b) > seen.r + 40 }

pub fn is_plaster(seen: TestColor) -> Bool { seen.r > 200 and seen.r > seen.g > seen.b + 15 }
