import ../life/supplies
import ../rules/cargo { Cargo }

const whole_wall = Camera2d { top_left: vec2(0, 0), size: vec2(160, 100) }

fn lumps_under_ada(xs: [F32]) -> List<Supply> {
  xs.map(x => Supply.fresh(vec2(x, 36), :pellet(:slate)))
}

// Ada's ledge is at 54, and a lump's radius is 3.5.
fn ada_goes(xs: [F32], view: Camera2d = whole_wall) -> (F32, Bool) {
  spot = spot_for(0, vec2(30, 6), lumps_under_ada(xs), view)
  (spot.at.x, spot.is_over_supply)
}

test "a nameplate only moves for a supply that's under it, and no farther than it must" {
  expect ada_goes([]) == (54, false) and ada_goes([35, 73]) == (54, false)
  expect ada_goes([66]) == (47, false) and ada_goes([42]) == (61, false)
}

test "it goes the long way round rather than crowd Bea's, or leave the view" {
  expect ada_goes([52]) == (33, false)
  expect ada_goes([58], view: Camera2d { top_left: vec2(30, 0), size: vec2(70, 100) })
    == (45.5, true)
}

test "with supplies all along her ledge, it says that it's over one" {
  expect ada_goes([20, 40, 60, 80]).1
}

type Width = Int where 10 <= it <= 58
type Height = Int where 1 <= it <= 8

test "wherever the supplies are, nameplates keep apart and in view, and know if they're over one" (
  widths: [Width; 6],
  height: Height,
  heaps: List<(MotherId, i8, Cargo)>,
) {
  supplies = heaps.map(((mother, offset, cargo)) => {
    near = layout.ledge_of(mother) + vec2(F32(offset) / 3, F32(offset % 8))
    Supply.fresh(supplies.free_place(near), cargo)
  })

  var edges = List<(F32, F32)>()
  for mother, width in widths {
    size = vec2(F32(width), F32(height))
    spot = spot_for(mother, size, supplies, whole_wall)
    corner = spot.at - vec2(size.x / 2, 0)
    edges.push((corner.x, corner.x + size.x))
    expect corner.x >= 0 and corner.x + size.x <= 160
    expect (spot.at.x - layout.ledge_of(mother).x).abs() < layout.ledge_reach + size.x / 2

    // How far the deepest of the supplies reaches under it.
    depth = supplies
        .map(
          supply => supply.radius()
            - (supply.at.max(corner).min(corner + size) - supply.at).length()
        )
        .max()
      else -1
    expect if spot.is_over_supply { depth > -0.01 } else { depth < 0.01 }
  }

  expect edges[0].1 < edges[1].0 and edges[2].1 < edges[3].0 and edges[4].1 < edges[5].0
}
