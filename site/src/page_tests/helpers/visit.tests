// Opens the page, plays it on and draws its picture.
import shading { Vec2 }
import test_tabs { BrowserTab, TestColor, css, open_blank_tab, wait }
import ../../life/colony { Colony }
import ../../page/game
import ../../rules/calendar
import ../../rules/layout
import ./pointers { Pointer }

// In the usual window, one of the garden's units covers six pixels.
pub const usual_scale: F32 = 6

// The world is the same on every run, so a test keeps a `twin` of the page's, which says where to
// look.
pub data Visit { tab: BrowserTab, twin: Colony }

// Opens the page, and pauses it. Drawing is slow in a test, so it's off until `look` is called.
pub fn open_garden(width: Int = 960, height: Int = 600, has_touch: Bool = false) -> Visit {
  tab = open_blank_tab()
  tab.add_gpu()
  if has_touch { tab.add_touch_screen() }
  tab.resize(width, height)
  tab.set_gpu_drawing(false)
  tab.visit("/")
  wait(50ms)
  var visit = Visit { tab, twin: game.opening_scene() }
  visit.pause()
  visit
}

pub fn Visit.reload(edit self) {
  @tab.reload()
  wait(50ms)
  @twin = game.opening_scene()
  @pause()
}

fn Visit.tick(self) -> Int {
  @tab.value(css("progress")).to_int() else panic("no progress is shown")
}

fn Visit.pause(edit self) {
  @tab.click("Pause")
  @catch_up()
}

pub fn Visit.catch_up(edit self) {
  tick = @tick()
  while @twin.date.tick != tick { @twin.step() }
}

// Frames are slow in a test, so this has few of them.
pub fn Visit.skip(self, time: Duration) {
  @tab.set_frame_rate(4)
  wait(time)
  @tab.set_frame_rate(60)
}

// Goes from a pause to a pause by the keys, so that the pointer is free to stay down.
pub fn Visit.play_for(edit self, time: Duration, key: Str = "p") {
  @tab.press(key)
  if time < 1s { wait(time) } else { @skip(time) }
  @tab.press("p")
  @catch_up()
}

// Plays on until something is true of the world, and pauses there.
pub fn Visit.play_until(edit self, is_reached: fn(Colony) -> Bool) {
  @pause()
  var ahead = copy @twin, ticks = 0
  while not is_reached(ahead) {
    ahead.step()
    ticks += 1
    if ticks > 2 * calendar.summer_ticks { panic("it never happened") }
  }

  // Most of the way goes by in a hurry, and the last of it a tick at a time.
  if ticks > 120 {
    @tab.click("Hurry")
    @tab.set_frame_rate(10)
    wait(1s * (ticks - 120) / 300)
    @tab.set_frame_rate(60)
  }

  @tab.click("Play")
  while @tick() != ahead.date.tick { wait(8ms) }
  @twin = ahead
  @pause()
}

pub fn Visit.back(self, name: Str) {
  @tab.click("About {name}")
  @tab.click("Back her")
  @tab.click("Close")
}

// The pellets and the caterpillars, or nothing if there's no basket.
pub fn Visit.basket(self) -> List<Text> { @tab.texts(css(".basket b")) }

// Draws the picture as it is now, once any bursts have cleared.
pub fn Visit.look(self, after: Duration = 1200ms) {
  wait(after)
  @tab.set_gpu_drawing(true)
  wait(34ms)
  @tab.set_gpu_drawing(false)
}

pub fn Visit.point_at(self, place: Vec2) { Pointer.mouse.move(@tab, place * usual_scale) }

pub fn Visit.tap(self, place: Vec2) { @tap_pixel(place * usual_scale) }

pub fn Visit.tap_pixel(self, point: Vec2) { Pointer.mouse.tap(@tab, point) }

pub fn Visit.use_tool(self, tool: Str, place: Vec2) {
  @tab.click(tool)
  @tap(place)
}

pub fn Visit.color_at_pixel(self, point: Vec2) -> TestColor {
  @tab.color_at(css("canvas"), F64(point.x), F64(point.y))
}

pub fn Visit.color_at(self, place: Vec2) -> TestColor { @color_at_pixel(place * usual_scale) }

// Where a cuckoo is who has timed five mothers, and has none of them in front of her.
pub fn learned_cuckoo(colony: Colony) -> Vec2? {
  colony.cuckoos.first_where(
    thief => thief.routines.count(routine => routine.timed > 0) >= 5
      and colony.mothers.all(mother => not layout.are_within(mother.body.at, thief.body.at, 8))
  )?.body.at
}

pub fn card_title(tab: BrowserTab) -> List<Text> { tab.texts(css("aside h2")) }
