// Where a nameplate goes, so that it keeps off the supplies. It's all in the garden's units.
import shading { Camera2d, Vec2, sqrt, vec2 }
import ../rules/layout { MotherId }
import ../rules/supply { Supply }

// The ledges are in rows of two, and the closest pair are this far apart.
pub const room: F32 = 60

// A nameplate that steps aside leaves this much room by a supply, and by the middle of its row.
const margin: F32 = 0.5

// `at` is the middle of the nameplate's top edge.
pub data Spot { at: Vec2, is_over_supply: Bool }

data Span { left: F32, right: F32 }

// A nameplate hangs under the middle of her ledge, unless it would cover less to one side. Then it
// goes to the nearest place where it covers least.
pub fn spot_for(mother: MotherId, size: Vec2, supplies: [Supply], view: Camera2d) -> Spot {
  (home, half) = (layout.ledge_of(mother) + vec2(0, 2.5), size.x / 2)
  spans = supplies.filter_map(supply => span_of(supply, home.y, home.y + size.y))
  lane = lane_of(mother, half, view)
  stops = spans.flat_map(span => [span.left - half - margin, span.right + half + margin])
    + [lane.left, lane.right]

  var best = home.x
  for x in stops.sorted_by(stop => (stop - home.x).abs()) {
    if lane.left <= x <= lane.right and covered(spans, x, half) < covered(spans, best, half) {
      best = x
    }
  }

  Spot { at: vec2(best, home.y), is_over_supply: covered(spans, best, half) > 0 }
}

// Where a supply lies across the strip between two heights, if it's in it at all.
fn span_of(supply: Supply, top: F32, bottom: F32) -> Span? {
  (radius, gap) = (supply.radius(), max(max(top - supply.at.y, supply.at.y - bottom), 0))
  if gap >= radius { return none }
  half = sqrt(radius * radius - gap * gap)
  Span { left: supply.at.x - half, right: supply.at.x + half }
}

// How much of the spans a nameplate would cover, if its middle were at `x`.
fn covered(spans: [Span], x: F32, half: F32) -> F32 {
  spans.sum(span => max(min(span.right, x + half) - max(span.left, x - half), 0))
}

// Where its middle may step to. It keeps one end under her ledge, and stays in view and in her half
// of the row.
fn lane_of(mother: MotherId, half: F32, view: Camera2d) -> Span {
  (x, reach) = (layout.ledge_of(mother).x, layout.ledge_reach + half - 3)
  var lane = Span {
    left: max(x - reach, view.top_left.x + half + margin),
    right: min(x + reach, view.top_left.x + view.size.x - half - margin),
  }

  if mother % 2 == 0 {
    lane.right = min(lane.right, (x + layout.ledge_of(mother + 1).x) / 2 - half - margin)
  } else {
    lane.left = max(lane.left, (x + layout.ledge_of(mother - 1).x) / 2 + half + margin)
  }

  lane
}
