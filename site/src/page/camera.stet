// The part of the garden that the window shows.
import shading { Camera2d, Vec2, clamp, vec2 }
import ../rules/layout

const garden = vec2(layout.width, layout.height)
pub const closest_zoom: F32 = 6

// Below this there's only lawn, which the toolbar may cover.
const lawn = layout.ground + 8

// `window` is in CSS pixels, and the toolbar covers `foot` of them along the bottom. At a zoom of 1
// the whole garden fits in the window, with its supplies above the toolbar.
pub data Camera {
  window: Vec2 = vec2(960, 600),
  foot: F32 = 0,
  center: Vec2 = garden / 2,
  zoom: F32 = 1,
}

// The whole garden would be tiny in a tall window, so that starts close to the ledges on the left.
pub fn Camera.new(window: Vec2, foot: F32 = 0) -> Camera {
  if window.x >= window.y { return Camera { window, foot }.kept_in_garden() }
  Camera { window, foot, center: vec2(49, 50), zoom: 2.2 }.kept_in_garden()
}

pub fn Camera.is_upright(self) -> Bool { @window.x < @window.y }

// How many CSS pixels one of the garden's units covers.
pub fn Camera.scale(self) -> F32 {
  above_toolbar = max(@window.y - @foot, 1)
  min(min(@window.x / garden.x, @window.y / garden.y), above_toolbar / lawn) * @zoom
}

pub fn Camera.view(self) -> Camera2d {
  size = @window / @scale()
  Camera2d { top_left: @center - size / 2, size }
}

// The place in the garden under a point of the window.
pub fn Camera.place_under(self, point: Vec2) -> Vec2 { @center + (point - @window / 2) / @scale() }

// The point of the window that's over a place in the garden.
pub fn Camera.point_over(self, place: Vec2) -> Vec2 { (place - @center) * @scale() + @window / 2 }

// Zooms by `factor`, and brings what was under the point `from` to the point `to`.
pub fn Camera.dragged(self, from: Vec2, to: Vec2, factor: F32) -> Camera {
  zoomed = Camera { ..self, zoom: clamp(@zoom * factor, 1, closest_zoom) }
  Camera {
    ..zoomed,
    center: @center + @place_under(from) - zoomed.place_under(to),
  }.kept_in_garden()
}

// Goes a share of the way toward being centered on a place.
pub fn Camera.eased_toward(self, place: Vec2, share: F32) -> Camera {
  Camera { ..self, center: @center.mix(place, share) }.kept_in_garden()
}

// Moves just far enough to bring a place clear of the window's edges and the toolbar.
pub fn Camera.showing(self, place: Vec2) -> Camera {
  (point, margin) = (@point_over(place), vec2(40, 70))
  @dragged(point, point.min(@window - vec2(0, @foot) - margin).max(margin), 1)
}

// The lawn is made deeper if the toolbar needs more room.
pub fn Camera.kept_in_garden(self) -> Camera {
  size = vec2(garden.x, max(garden.y, lawn + @foot / @scale()))
  slack = ((size - @view().size) / 2).max(Vec2.zero())
  Camera { ..self, center: @center.max(size / 2 - slack).min(size / 2 + slack) }
}
