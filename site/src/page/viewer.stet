// What the viewer is holding, and where they're looking.
import browser
import shading { Vec2, vec2 }
import extra/gestures
import ../life/subject { Subject }
import ../life/supplies
import ../picture/scene { Shot }
import ../rules/cargo { Cargo }
import ../rules/layout
import ../rules/supply { Supply }
import ./aim { Aim }
import ./elements
import ./game
import ./rosettes
import ./viewpoint

// The cross goes this far at each press of a key, and keeps between these corners.
const cross_step: F32 = 2
const cross_top_left = vec2(4, layout.eaves)
const cross_bottom_right = vec2(layout.width - 4, layout.ground + 4)

pub type Tool = supply(Cargo) | broom

pub var tool = Tool.supply(:caterpillar)
pub var has_used_tool = false
pub var is_peeking = false

// The place in the garden that the arrow keys have come to. It's none until they're used.
pub var cross: Vec2? = none

var pointers = gestures.Pointers.new()

// What the latest pointer came down on.
var pressed: Aim? = none

// Where a mouse is resting in the window. A finger leaves nothing here.
var hover: Vec2? = none

pub fn choose_tool(chosen: Tool) { @tool = chosen }

pub fn toggle_peeking() { @is_peeking = not @is_peeking }

pub fn shot() -> Shot {
  Shot {
    camera: viewpoint.camera.view(),
    preview: preview(),
    selected: game.selected,
    is_peeking: @is_peeking,
    bursts: game.bursts,
    rosettes: rosettes.ledges.keys(),
  }
}

// What a click would put out.
fn preview() -> Supply? {
  :supply(cargo) = @tool else return none
  place = viewpoint.camera.place_under(try @hover)
  left = game.contest.left_of(cargo)
  if left == 0 or subject.at(game.colony, place) is not none { return none }
  supplies.flagged_supply(place, cargo, left)
}

pub fn select(chosen: Subject?) {
  viewpoint.stop_following()
  game.select(chosen)
}

// ## The pointer

fn point_of(event: PointerEvent) -> Vec2 { vec2(F32(event.x), F32(event.y)) }

// A mouse's other buttons are left to the browser.
pub fn press(event: PointerEvent) {
  if event.button != 0 { return }
  @cross = none
  @pressed = aim_at(point_of(event))
  @pointers.press(event)
}

pub fn move(event: PointerEvent) {
  if @pointers.move(event) is some(motion) { viewpoint.move_by(motion) }
}

pub fn turn_wheel(event: PointerEvent) {
  event.prevent_default()
  viewpoint.move_by(gestures.wheel(event, always_zooms: true))
}

pub fn lift(event: PointerEvent) {
  // Neither a drag nor a pinch is a tap.
  claim before game.put_out(_, _) { gestures.Pointers.lift returned true }
  claim before game.sweep(_) { gestures.Pointers.lift returned true }

  if @pointers.lift(event) and @pressed is some(aimed) { tap(aimed) }
}

pub fn cancel(event: PointerEvent) { @pointers.cancel(event) }

pub fn hover_at(event: PointerEvent) {
  @hover = if event.touch or @pointers.count() > 0 { none } else { point_of(event) }
}

pub fn leave() { @hover = none }

// ## The keyboard

pub fn move_cross(heading: Vec2) {
  wanted = (@cross else viewpoint.camera.center) + heading * cross_step
  place = wanted.max(cross_top_left).min(cross_bottom_right)
  @cross = place
  viewpoint.bring_into_view(place)
  viewpoint.stop_following()
}

// Does what a click at the cross would, even on a card or a control.
pub action tap_at_cross() {
  queue if running

  place = @cross else return

  // The wheel may have taken it out of the window.
  if elements.at(viewpoint.camera.point_over(place)) is none {
    viewpoint.bring_into_view(place)
    await next_draw()
  }

  point = viewpoint.camera.point_over(place)
  element = elements.at(point) else return
  if element.closest(".garden") is not none {
    tap(aim_at(point))
  } else if element.closest("button") is some(button) {
    await button.click()
  }
}

// ## A tap of either kind

fn aim_at(point: Vec2) -> Aim {
  Aim.new(game.colony, viewpoint.camera.place_under(point), elements.nameplate_at(point))
}

fn tap(aimed: Aim) {
  @hover = none
  match aimed.tap(game.colony.date.summer, @tool == :broom) {
    :open(found) => select(found)
    :use_tool(place) => use_tool(place)
    :nothing => {}
  }
}

fn use_tool(place: Vec2) {
  @has_used_tool = true
  match @tool {
    :supply(cargo) => game.put_out(cargo, place)
    :broom => game.sweep(place)
  }
}
