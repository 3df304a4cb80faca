// What the viewer is holding, and where they're looking.
import shading { Vec2, vec2 }
import extra/gestures
import ../life/supplies
import ../picture/scene { Shot }
import ../rules/cargo { Cargo }
import ./camera { Camera }
import ./game

pub type Tool = supply(Cargo) | broom

pub var tool = Tool.supply(:caterpillar)
pub var is_peeking = false
pub var camera = Camera {}

var pointers = gestures.Pointers.new()

// Where a mouse is resting in the window. A finger leaves nothing here.
var hover: Vec2? = none

pub fn choose_tool(chosen: Tool) { @tool = chosen }

pub fn toggle_peeking() { @is_peeking = not @is_peeking }

pub fn fit_window(size: Vec2) {
  if size != @camera.window { @camera.window = size }
}

pub fn shot() -> Shot {
  preview = if @tool is :supply(cargo) and @hover is some(point) {
    supplies.fresh_source(supplies.free_place(@camera.place_under(point)), cargo)
  } else {
    none
  }

  Shot { camera: @camera.view(), preview, is_peeking: @is_peeking, bursts: game.bursts }
}

// ## The pointer

fn point_of(event: PointerEvent) -> Vec2 { vec2(F32(event.x), F32(event.y)) }

pub fn press(event: PointerEvent) { @pointers.press(event) }

pub fn move(event: PointerEvent) {
  is_dragging = @pointers.move(event) is not none
  @hover = if event.touch or is_dragging { none } else { point_of(event) }
}

pub fn lift(event: PointerEvent) {
  if @pointers.lift(event) { tap(@camera.place_under(point_of(event))) }
}

pub fn cancel(event: PointerEvent) { @pointers.cancel(event) }

pub fn leave() { @hover = none }

fn tap(place: Vec2) {
  match @tool {
    :supply(cargo) => game.put_out(cargo, place)
    :broom => game.sweep(place)
  }

  @hover = none
}
