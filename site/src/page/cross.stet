// The cross that the arrow keys move, and where Enter taps.
import browser
import shading { Vec2, vec2 }
import ../rules/layout
import ./elements
import ./tap
import ./viewpoint

// It goes this far at each press of a key, and keeps between these corners.
const step: F32 = 2
const top_left = vec2(4, layout.eaves)
const bottom_right = vec2(layout.width - 4, layout.ground + 4)

// Its place in the garden. It has none until an arrow key is pressed.
pub var at: Vec2? = none

pub fn hide() { @at = none }

pub fn move(heading: Vec2) {
  wanted = (@at else viewpoint.camera.center) + heading * step
  place = wanted.max(top_left).min(bottom_right)
  @at = place
  viewpoint.bring_into_view(place)
  viewpoint.stop_following()
}

// Does what a click at the cross would, even on a card or a control.
pub action click() {
  queue if running

  place = @at else return

  // The wheel may have taken it out of the window.
  if elements.at(viewpoint.camera.point_over(place)) is none {
    viewpoint.bring_into_view(place)
    await next_draw()
  }

  point = viewpoint.camera.point_over(place)
  element = elements.at(point) else return
  if element.closest(".garden") is not none {
    tap.carry_out(tap.aim_at(point))
  } else if element.closest("button") is some(button) {
    await button.click()
  }
}
