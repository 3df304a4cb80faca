// What the viewer is holding, and where they're looking.
import shading { Vec2, vec2 }
import extra/gestures
import ../life/subject
import ../life/supplies
import ../picture/scene { Shot }
import ../rules/cargo { Cargo }
import ../rules/wall { Source }
import ./camera { Camera }
import ./game

pub type Tool = supply(Cargo) | broom

pub var tool = Tool.supply(:caterpillar)
pub var has_used_tool = false
pub var is_peeking = false
pub var camera = Camera {}

var pointers = gestures.Pointers.new()

// Where a mouse is resting in the window. A finger leaves nothing here.
var hover: Vec2? = none

pub fn choose_tool(chosen: Tool) { @tool = chosen }

pub fn toggle_peeking() { @is_peeking = not @is_peeking }

pub fn fit_window(size: Vec2) {
  if size != @camera.window { @camera.window = size }
}

pub fn shot() -> Shot {
  Shot {
    camera: @camera.view(),
    preview: preview(),
    selected: game.selected,
    is_peeking: @is_peeking,
    bursts: game.bursts,
  }
}

// What a click would put out.
fn preview() -> Source? {
  :supply(cargo) = @tool else return none
  place = @camera.place_under(try @hover)
  if subject.at(game.colony, place) is not none { return none }
  supplies.fresh_source(supplies.free_place(place), cargo)
}

// ## The pointer

fn point_of(event: PointerEvent) -> Vec2 { vec2(F32(event.x), F32(event.y)) }

pub fn press(event: PointerEvent) { @pointers.press(event) }

pub fn move(event: PointerEvent) {
  is_dragging = @pointers.move(event) is not none
  @hover = if event.touch or is_dragging { none } else { point_of(event) }
}

pub fn lift(event: PointerEvent) {
  if @pointers.lift(event) { tap(@camera.place_under(point_of(event))) }
}

pub fn cancel(event: PointerEvent) { @pointers.cancel(event) }

pub fn leave() { @hover = none }

fn tap(place: Vec2) {
  @hover = none
  if subject.at(game.colony, place) is some(found) { return game.select(found) }
  @has_used_tool = true
  match @tool {
    :supply(cargo) => game.put_out(cargo, place)
    :broom => game.sweep(place)
  }
}
