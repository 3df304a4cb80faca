// The part of the garden that the window shows.
import shading { Camera2d, Vec2, clamp, vec2 }
import ../rules/layout
import ./clearing { Cover, clear_point }

const garden = vec2(layout.width, layout.height)
pub const closest_zoom: F32 = 6

// Below this there's only lawn, which the toolbar may cover.
const lawn = layout.ground + 8

// From a wasp's middle to the tip of her tail.
const wasp_reach: F32 = 6

// `window` is in CSS pixels, and the toolbar covers `foot` of them along the bottom. At a zoom of 1
// the whole garden fits in the window, with its supplies above the toolbar.
pub data Camera {
  window: Vec2 = vec2(960, 600),
  foot: F32 = 0,
  center: Vec2 = garden / 2,
  zoom: F32 = 1,
}

// The whole garden would be tiny in a tall window, so that starts close to the ledges on the left.
pub fn Camera.new(window: Vec2, foot: F32 = 0) -> Camera {
  if window.x >= window.y { return Camera { window, foot }.kept_in_garden() }
  Camera { window, foot, center: vec2(49, 50), zoom: 2.2 }.kept_in_garden()
}

pub fn Camera.is_upright(self) -> Bool { @window.x < @window.y }

// How many CSS pixels one of the garden's units covers.
pub fn Camera.scale(self) -> F32 {
  above_toolbar = max(@window.y - @foot, 1)
  min(min(@window.x / garden.x, @window.y / garden.y), above_toolbar / lawn) * @zoom
}

pub fn Camera.view(self) -> Camera2d {
  size = @window / @scale()
  Camera2d { top_left: @center - size / 2, size }
}

// The place in the garden under a point of the window.
pub fn Camera.place_under(self, point: Vec2) -> Vec2 { @center + (point - @window / 2) / @scale() }

// The point of the window that's over a place in the garden.
pub fn Camera.point_over(self, place: Vec2) -> Vec2 { (place - @center) * @scale() + @window / 2 }

// Zooms by `factor`, and brings what was under the point `from` to the point `to`.
pub fn Camera.dragged(self, from: Vec2, to: Vec2, factor: F32) -> Camera {
  zoomed = Camera { ..self, zoom: clamp(@zoom * factor, 1, closest_zoom) }
  Camera {
    ..zoomed,
    center: @center + @place_under(from) - zoomed.place_under(to),
  }.kept_in_garden()
}

// Goes a share of the way toward having a wasp in the middle of the window, or as near to it as
// there's room. She's always left clear of the covers, even if that takes the view past the edge of
// the garden. If she flies out of the garden, it waits at the edge.
pub fn Camera.following(self, wasp_at: Vec2, covers: [Cover], share: F32) -> Camera {
  place = wasp_at.max(Vec2.zero()).min(garden)
  middle = clear_point(@window / 2, min(@window.x, @window.y) / 4, @window, covers)
  goal = @placing(place, middle).kept_in_garden()
  eased = Camera { ..self, center: @center.mix(goal.center, share) }
  @placing(place, clear_point(eased.point_over(place), wasp_reach * @scale(), @window, covers))
}

// Brings a place in the garden to a point of the window.
fn Camera.placing(self, place: Vec2, point: Vec2) -> Camera {
  Camera { ..self, center: @center + place - @place_under(point) }
}

// Moves just far enough to bring a place clear of the window's edges and the toolbar.
pub fn Camera.showing(self, place: Vec2) -> Camera {
  (point, margin) = (@point_over(place), vec2(40, 70))
  @dragged(point, point.min(@window - vec2(0, @foot) - margin).max(margin), 1)
}

// The lawn is made deeper if the toolbar needs more room.
pub fn Camera.kept_in_garden(self) -> Camera {
  size = vec2(garden.x, max(garden.y, lawn + @foot / @scale()))
  slack = ((size - @view().size) / 2).max(Vec2.zero())
  Camera { ..self, center: @center.max(size / 2 - slack).min(size / 2 + slack) }
}
