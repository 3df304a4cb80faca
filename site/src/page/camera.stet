// The part of the garden that the window shows.
import shading { Camera2d, Vec2, vec2 }
import ../rules/layout

const garden = vec2(layout.width, layout.height)

// `window` is in CSS pixels. At a zoom of 1 the whole garden fits in it.
pub data Camera { window: Vec2 = vec2(960, 600), center: Vec2 = garden / 2, zoom: F32 = 1 }

// How many CSS pixels one of the garden's units covers.
pub fn Camera.scale(self) -> F32 { min(@window.x / garden.x, @window.y / garden.y) * @zoom }

pub fn Camera.view(self) -> Camera2d {
  size = @window / @scale()
  Camera2d { top_left: @center - size / 2, size }
}

// The place in the garden under a point of the window.
pub fn Camera.place_under(self, point: Vec2) -> Vec2 { @center + (point - @window / 2) / @scale() }

// The point of the window that's over a place in the garden.
pub fn Camera.point_over(self, place: Vec2) -> Vec2 { (place - @center) * @scale() + @window / 2 }

expect Camera {}.view() == Camera2d { top_left: vec2(0, 0), size: vec2(160, 100) }
expect Camera { window: vec2(400, 200) }.view().top_left == vec2(-20, 0)
