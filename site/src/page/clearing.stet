// Finds room in the window that nothing covers. It's all in CSS pixels.
import shading { Vec2, vec2 }

// The box of a card, a control or a message, by its top left and bottom right corners.
pub data Cover { from: Vec2, to: Vec2 }

fn Cover.has(self, point: Vec2) -> Bool { @from.x < point.x < @to.x and @from.y < point.y < @to.y }

// The nearest point to `wanted` that's `room` away from every cover and the window's edges. If
// there's none, it makes do with less room.
pub fn clear_point(wanted: Vec2, room: F32, window: Vec2, covers: [Cover]) -> Vec2 {
  var margin = room
  while margin >= 1 {
    if nearest_clear(wanted, vec2(margin, margin), window, covers) is some(point) { return point }
    margin *= 0.9
  }

  wanted
}

// Along each axis, that point is level with `wanted` or with one of the edges.
fn nearest_clear(wanted: Vec2, margin: Vec2, window: Vec2, covers: [Cover]) -> Vec2? {
  (first, last) = (margin, window - margin)
  grown = covers.map(cover => Cover { from: cover.from - margin, to: cover.to + margin })
  stops = grown.flat_map(cover => [cover.from, cover.to]) + [wanted, first, last]
  stops
    .flat_map(across => stops.map(down => vec2(across.x, down.y)))
    .filter(point => first.x <= point.x <= last.x and first.y <= point.y <= last.y)
    .filter(point => not grown.any(cover => cover.has(point)))
    .min_by(point => (point - wanted).length())
}
