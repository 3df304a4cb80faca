// A mouse or a finger, which lands on whatever is at a point of the window.
import shading { Vec2 }
import test_tabs { BrowserTab, css, wait }

const window = css("body")

pub type Pointer = mouse | finger

pub fn Pointer.move(self, tab: BrowserTab, to: Vec2) {
  match self {
    :mouse => tab.point_at(window, F64(to.x), F64(to.y))
    :finger => tab.finger_move(window, F64(to.x), F64(to.y))
  }
}

pub fn Pointer.press(self, tab: BrowserTab, point: Vec2) {
  if self == :finger { return tab.finger_down(window, F64(point.x), F64(point.y)) }
  @move(tab, point)
  tab.pointer_down()
}

pub fn Pointer.lift(self, tab: BrowserTab) {
  if self == :finger { tab.finger_up() } else { tab.pointer_up() }
}

pub fn Pointer.tap(self, tab: BrowserTab, point: Vec2) {
  @press(tab, point)
  @lift(tab)
}

// ## These also wait for the page to be drawn again

pub fn touch(tab: BrowserTab, point: Vec2) {
  Pointer.finger.tap(tab, point)
  wait(50ms)
}

pub fn Pointer.drag(self, tab: BrowserTab, from: Vec2, to: Vec2) {
  @press(tab, from)
  @move(tab, to)
  @lift(tab)
  wait(50ms)
}

// Two fingers come down in this order, and the second slides.
pub fn pinch(tab: BrowserTab, still: Vec2, from: Vec2, to: Vec2) {
  tab.finger_down(window, F64(still.x), F64(still.y), finger: 1)
  tab.finger_down(window, F64(from.x), F64(from.y), finger: 2)
  tab.finger_move(window, F64(to.x), F64(to.y), finger: 2)
  tab.finger_up(finger: 2)
  tab.finger_up(finger: 1)
  wait(50ms)
}
