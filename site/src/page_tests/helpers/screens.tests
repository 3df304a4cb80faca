// Windows of many sizes. The page's buttons are larger if the window has a touch screen.
import test_tabs { BrowserTab, css, wait }
import ./framing { controls, expect_whole_wall, hidden }
import ./visit { Visit }

pub const phones = [(320, 640), (360, 740), (375, 667), (390, 844), (430, 932)]

pub const phones_both_ways: List<(Int, Int)> = phones + phones.map(((short, long)) => (long, short))

// The phones, and some windows at the edges of the style sheet's ranges.
pub const windows: List<(Int, Int)> =
  phones_both_ways + [(761, 320), (780, 360), (999, 501), (1000, 501), (1280, 430), (1280, 630)]

// The camera only fits itself to the window as a frame is drawn, so this waits for one.
pub fn resize(tab: BrowserTab, width: Int, height: Int) {
  tab.resize(width, height)
  wait(50ms)
}

// A window that has no such button shows the whole wall already.
pub fn resize_to_whole_wall(tab: BrowserTab, width: Int, height: Int) {
  resize(tab, width, height)
  if tab.is_visible("Whole wall") { tab.click("Whole wall") }
}

// The button that zooms all the way out, in a window of this width.
pub fn zoom_out_button(width: Int) -> Str {
  if width > 760 { "Show all" } else { "Whole wall" }
}

// The whole wall has to show in every window. The message has to be whole and readable too, and
// clear of the controls.
pub fn expect_room_everywhere(visit: Visit, message: Str) {
  tab = visit.tab
  for (width, height) in windows {
    resize_to_whole_wall(tab, width, height)
    expect_whole_wall(visit)
    expect hidden(tab, tab.bounding_boxes(css(message)), controls) == []
    expect not tab.overflows_horizontally(css(message))
  }
}
