import ../life/supplies

test "the whole garden fits in a wide window" {
  expect Camera.new(vec2(960, 600)).view()
    == Camera2d { top_left: vec2(0, 0), size: vec2(160, 100) }
  expect Camera.new(vec2(400, 200)).view().top_left == vec2(-20, 0)
}

test "zooming keeps the same place under the pointer" {
  pointer = vec2(240, 300)
  zoomed = Camera {}.dragged(pointer, pointer, 2)
  expect zoomed.scale() == 12 and zoomed.place_under(pointer) == vec2(40, 50)
  expect zoomed.point_over(vec2(41, 50)) == vec2(252, 300)
}

test "no dragging or zooming loses the garden" (moves: List<(i16, i16, u8)>) {
  var camera = Camera {}
  for (x, y, tenths) in moves {
    camera = camera.dragged(vec2(480, 300), vec2(F32(x), F32(y)), F32(tenths) / 10)
    Camera2d { top_left, size } = camera.view()
    expect top_left.x > -0.01 and top_left.x + size.x < 160.01
    expect top_left.y > -0.01 and top_left.y + size.y < 100.01
  }
}

test "a toolbar that only covers lawn makes no difference" {
  expect Camera.new(vec2(1280, 800), foot: 48).view()
    == Camera2d { top_left: vec2(0, 0), size: vec2(160, 100) }
}

type Side = Int where 240 <= it <= 2000
type Foot = Int where 0 <= it <= 160

test "at any zoom, a drag brings the lowest supplies out from under the toolbar" (
  width: Side,
  height: Side,
  foot: Foot,
  tenths: u8,
) {
  window = vec2(F32(width), F32(height))
  zoomed = Camera.new(window, foot: F32(foot)).dragged(window / 2, window / 2, F32(tenths) / 10)
  raised = zoomed.dragged(vec2(0, 99_999), vec2(0, 0), 1)
  expect 0 < raised.point_over(supplies.free_place(garden)).y < F32(height - foot)
}

// ## Following

type Part = Int where 0 <= it <= 100

test "in every frame, a wasp who's followed is clear of the covers, wherever she darts" (
  corner: (Part, Part),
  tenths: u8,
  flight: List<(Part, Part, Part)>,
) {
  // A card is somewhere between a masthead and a toolbar.
  window = vec2(844, 390)
  card = vec2(F32(corner.0) * 5.9, F32(corner.1) * 1.9)
  covers = [
    Cover { from: vec2(10, 8), to: vec2(470, 46) },
    Cover { from: card, to: card + vec2(250, 200) },
    Cover { from: vec2(80, 330), to: vec2(764, 382) },
  ]

  var camera = Camera.new(window, foot: 60).dragged(window / 2, window / 2, F32(tenths) / 10)
  for (across, down, hundredths) in flight {
    place = vec2(F32(across), F32(down)) * garden / 100
    camera = camera.following(place, covers, F32(hundredths) / 100)
    (point, reach) = (camera.point_over(place), 5 * camera.scale())
    expect reach < point.x < window.x - reach and reach < point.y < window.y - reach
    for cover in covers {
      gap = (cover.from - point).max(point - cover.to)
      expect max(gap.x, gap.y) > reach
    }
  }
}

test "with nothing in the way, following centers her, and keeps to the garden" {
  close = Camera { zoom: 2.5 }
  expect (close.following(vec2(70, 40), [], 1).center - vec2(70, 40)).length() < 0.01
  expect close.following(vec2(10, 10), [], 1).view().top_left.length() < 0.01
}

test "the view doesn't go after a wasp who has flown out of the garden" {
  expect Camera { zoom: 2.5 }.following(vec2(80, -300), [], 1).view().top_left.y > -7
}
