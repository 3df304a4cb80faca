// Where the viewer is looking: the page's camera, and whether it's following a wasp.
import shading { Vec2, vec2 }
import extra/gestures
import ./camera { Camera }
import ./elements
import ./game

const following_zoom: F32 = 2.5

pub var camera = Camera {}

// It's the wasp whose card is open that's followed.
pub var is_following = false

// Call this before each frame. The toolbar covers `foot` pixels of the window.
pub fn update(window: Vec2, foot: F32, seconds: F32) {
  if window != @camera.window or foot != @camera.foot { fit_window(window, foot) }
  if @is_following { follow(seconds) }
}

// A window that has been turned starts again from its opening view.
fn fit_window(window: Vec2, foot: F32) {
  is_turned = (window.x < window.y) != @camera.is_upright()
  @camera = if is_turned {
    Camera.new(window, foot: foot)
  } else {
    Camera { ..@camera, window, foot }.kept_in_garden()
  }
}

// ## Moving the view

pub fn zoom_by(factor: F32) {
  middle = @camera.window / 2
  @camera = @camera.dragged(middle, middle, factor)
}

// Goes out to the whole wall, or from there back to the view that the page opens with.
pub fn toggle_whole_wall() {
  if @camera.zoom > 1 {
    zoom_by(0)
  } else {
    @camera = Camera.new(@camera.window, foot: @camera.foot)
  }
}

// Takes one step of a drag, a pinch or a turn of the wheel.
pub fn move_by(motion: gestures.Motion) {
  (to, shift) = (vec2(F32(motion.x), F32(motion.y)), vec2(F32(motion.dx), F32(motion.dy)))
  @camera = @camera.dragged(to - shift, to, F32(motion.scale))

  // A step that grows nothing only slides the view, so the viewer wants to look elsewhere. One that
  // zooms leaves the wasp followed.
  is_slide = motion.scale == 1.0
  if is_slide { stop_following() }
}

pub fn bring_into_view(place: Vec2) { @camera = @camera.showing(place) }

// ## Following

pub fn toggle_following() {
  if @is_following { return stop_following() }
  @is_following = true
  zoom_by(max(following_zoom / @camera.zoom, 1))
}

// This is the only way that following ends. It may have taken the view past the edge of the garden.
pub fn stop_following() { (@is_following, @camera) = (false, @camera.kept_in_garden()) }

fn follow(seconds: F32) {
  wasp = game.selected else return stop_following()
  @camera = @camera.following(wasp.place(game.colony), elements.covers(), min(seconds * 3, 1))
}
