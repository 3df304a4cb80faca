// What the viewer is holding, and where they're looking.
import browser
import shading { Vec2, vec2 }
import extra/gestures
import ../life/subject { Subject }
import ../life/supplies
import ../picture/scene { Shot }
import ../rules/cargo { Cargo }
import ../rules/layout { MotherId }
import ../rules/supply { Supply }
import ./aim { Aim }
import ./camera { Camera }
import ./clearing { Cover }
import ./game
import ./rosettes

const following_zoom: F32 = 2.5

// The cross goes this far at each press of a key, and keeps between these corners.
const cross_step: F32 = 2
const cross_top_left = vec2(4, layout.eaves)
const cross_bottom_right = vec2(layout.width - 4, layout.ground + 4)

pub type Tool = supply(Cargo) | broom

pub var tool = Tool.supply(:caterpillar)
pub var has_used_tool = false
pub var is_peeking = false
pub var is_following = false
pub var camera = Camera {}

// The place in the garden that the arrow keys have come to. It's none until they're used.
pub var cross: Vec2? = none

var pointers = gestures.Pointers.new()

// What the latest pointer came down on.
var pressed: Aim? = none

// Where a mouse is resting in the window. A finger leaves nothing here.
var hover: Vec2? = none

pub fn choose_tool(chosen: Tool) { @tool = chosen }

pub fn toggle_peeking() { @is_peeking = not @is_peeking }

pub fn shot() -> Shot {
  Shot {
    camera: @camera.view(),
    preview: preview(),
    selected: game.selected,
    is_peeking: @is_peeking,
    bursts: game.bursts,
    rosettes: rosettes.ledges.keys(),
  }
}

// What a click would put out.
fn preview() -> Supply? {
  :supply(cargo) = @tool else return none
  place = @camera.place_under(try @hover)
  left = game.contest.left_of(cargo)
  if left == 0 or subject.at(game.colony, place) is not none { return none }
  supplies.flagged_supply(place, cargo, left)
}

// ## The camera

// Call this before each frame.
pub fn aim(window: Vec2, foot: F32, seconds: F32) {
  if window != @camera.window or foot != @camera.foot {
    is_turned = (window.x < window.y) != @camera.is_upright()
    @camera = if is_turned {
      Camera.new(window, foot: foot)
    } else {
      Camera { ..@camera, window, foot }.kept_in_garden()
    }
  }

  if not @is_following { return }
  wasp = game.selected else return stop_following()
  @camera = @camera.following(wasp.place(game.colony), covers(), min(seconds * 3, 1))
}

// The card, the controls and the messages, as they're drawn now.
fn covers() -> List<Cover> {
  document.query_selector_all(".panel, .zoom button, .toast")
    .map(element => element.get_bounding_client_rect())
    .filter(box => box.width > 0.0)
    .map(box => Cover {
      from: vec2(F32(box.left), F32(box.top)),
      to: vec2(F32(box.right), F32(box.bottom)),
    })
}

pub fn zoom_by(factor: F32) {
  middle = @camera.window / 2
  @camera = @camera.dragged(middle, middle, factor)
}

// Goes out to the whole wall, or from there back to the view that the page opens with.
pub fn toggle_whole_wall() {
  if @camera.zoom > 1 {
    zoom_by(0)
  } else {
    @camera = Camera.new(@camera.window, foot: @camera.foot)
  }
}

pub fn toggle_following() {
  if @is_following { return stop_following() }
  @is_following = true
  zoom_by(max(following_zoom / @camera.zoom, 1))
}

// Following may have taken the view past the edge of the garden.
fn stop_following() { (@is_following, @camera) = (false, @camera.kept_in_garden()) }

pub fn select(chosen: Subject?) {
  stop_following()
  game.select(chosen)
}

fn drag(motion: gestures.Motion) {
  (to, shift) = (vec2(F32(motion.x), F32(motion.y)), vec2(F32(motion.dx), F32(motion.dy)))
  @camera = @camera.dragged(to - shift, to, F32(motion.scale))
  if motion.scale == 1.0 { @is_following = false }
}

// ## The pointer

fn point_of(event: PointerEvent) -> Vec2 { vec2(F32(event.x), F32(event.y)) }

// A mouse's other buttons are left to the browser.
pub fn press(event: PointerEvent) {
  if event.button != 0 { return }
  @cross = none
  @pressed = aim_at(point_of(event))
  @pointers.press(event)
}

pub fn move(event: PointerEvent) {
  if @pointers.move(event) is some(motion) { drag(motion) }
}

pub fn turn_wheel(event: PointerEvent) {
  event.prevent_default()
  drag(gestures.wheel(event, always_zooms: true))
}

pub fn lift(event: PointerEvent) {
  // Neither a drag nor a pinch is a tap.
  claim before game.put_out(_, _) { gestures.Pointers.lift returned true }
  claim before game.sweep(_) { gestures.Pointers.lift returned true }

  if @pointers.lift(event) and @pressed is some(aimed) { tap(aimed) }
}

pub fn cancel(event: PointerEvent) { @pointers.cancel(event) }

pub fn hover_at(event: PointerEvent) {
  @hover = if event.touch or @pointers.count() > 0 { none } else { point_of(event) }
}

pub fn leave() { @hover = none }

// ## The keyboard

pub fn move_cross(heading: Vec2) {
  wanted = (@cross else @camera.center) + heading * cross_step
  place = wanted.max(cross_top_left).min(cross_bottom_right)
  (@cross, @camera, @is_following) = (place, @camera.showing(place), false)
}

// Does what a click at the cross would, even on a card or a control.
pub action tap_at_cross() {
  queue if running

  place = @cross else return

  // The wheel may have taken it out of the window.
  if element_at(@camera.point_over(place)) is none {
    @camera = @camera.showing(place)
    await next_draw()
  }

  point = @camera.point_over(place)
  element = element_at(point) else return
  if element.closest(".garden") is not none {
    tap(aim_at(point))
  } else if element.closest("button") is some(button) {
    await button.click()
  }
}

// ## A tap of either kind

// The element that a click at this point of the window would land on.
fn element_at(point: Vec2) -> Element? { document.element_from_point(F64(point.x), F64(point.y)) }

fn aim_at(point: Vec2) -> Aim {
  Aim.new(game.colony, @camera.place_under(point), nameplate_at(point))
}

fn nameplate_at(point: Vec2) -> MotherId? {
  plate = try element_at(point)?.closest(".nameplate")
  MotherId.of(try plate.get_attribute("data-mother")?.to_int())
}

fn tap(aimed: Aim) {
  @hover = none
  match aimed.tap(game.colony.date.summer, @tool == :broom) {
    :open(found) => select(found)
    :use_tool(place) => use_tool(place)
    :nothing => {}
  }
}

fn use_tool(place: Vec2) {
  @has_used_tool = true
  match @tool {
    :supply(cargo) => game.put_out(cargo, place)
    :broom => game.sweep(place)
  }
}
