// What a mouse or a finger does in the garden: taps, drags, pinches and the wheel.
import shading { Vec2, vec2 }
import extra/gestures
import ./aim { Aim }
import ./cross
import ./game
import ./preview
import ./tap
import ./viewpoint

var pointers = gestures.Pointers.new()

// What the latest pointer came down on.
var pressed: Aim? = none

fn point_of(event: PointerEvent) -> Vec2 { vec2(F32(event.x), F32(event.y)) }

// A mouse's other buttons are left to the browser.
pub fn press(event: PointerEvent) {
  if event.button != 0 { return }
  cross.hide()
  @pressed = tap.aim_at(point_of(event))
  @pointers.press(event)
}

pub fn move(event: PointerEvent) {
  if @pointers.move(event) is some(motion) { viewpoint.move_by(motion) }
}

pub fn turn_wheel(event: PointerEvent) {
  event.prevent_default()
  viewpoint.move_by(gestures.wheel(event, always_zooms: true))
}

pub fn lift(event: PointerEvent) {
  // Neither a drag nor a pinch is a tap.
  claim before game.put_out(_, _) { gestures.Pointers.lift returned true }
  claim before game.sweep(_) { gestures.Pointers.lift returned true }

  if @pointers.lift(event) and @pressed is some(aimed) { tap.carry_out(aimed) }
}

pub fn cancel(event: PointerEvent) { @pointers.cancel(event) }

// Only a mouse with no button down has a preview.
pub fn hover(event: PointerEvent) {
  if event.touch or @pointers.count() > 0 {
    preview.hide()
  } else {
    preview.show_at(point_of(event))
  }
}
