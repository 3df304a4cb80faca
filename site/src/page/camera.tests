import ../life/supplies

test "the whole garden fits in a wide window" {
  expect Camera.new(vec2(960, 600)).view()
    == Camera2d { top_left: vec2(0, 0), size: vec2(160, 100) }
  expect Camera.new(vec2(400, 200)).view().top_left == vec2(-20, 0)
}

test "zooming keeps the same place under the pointer" {
  pointer = vec2(240, 300)
  zoomed = Camera {}.dragged(pointer, pointer, 2)
  expect zoomed.scale() == 12 and zoomed.place_under(pointer) == vec2(40, 50)
  expect zoomed.point_over(vec2(41, 50)) == vec2(252, 300)
}

test "no dragging or zooming loses the garden" (moves: List<(i16, i16, u8)>) {
  var camera = Camera {}
  for (x, y, tenths) in moves {
    camera = camera.dragged(vec2(480, 300), vec2(F32(x), F32(y)), F32(tenths) / 10)
    Camera2d { top_left, size } = camera.view()
    expect top_left.x > -0.01 and top_left.x + size.x < 160.01
    expect top_left.y > -0.01 and top_left.y + size.y < 100.01
  }
}

test "a toolbar that only covers lawn makes no difference" {
  expect Camera.new(vec2(1280, 800), foot: 48).view()
    == Camera2d { top_left: vec2(0, 0), size: vec2(160, 100) }
}

type Side = Int where 240 <= it <= 2000
type Foot = Int where 0 <= it <= 160

test "at any zoom, a drag brings the lowest supplies out from under the toolbar" (
  width: Side,
  height: Side,
  foot: Foot,
  tenths: u8,
) {
  window = vec2(F32(width), F32(height))
  zoomed = Camera.new(window, foot: F32(foot)).dragged(window / 2, window / 2, F32(tenths) / 10)
  raised = zoomed.dragged(vec2(0, 99_999), vec2(0, 0), 1)
  expect 0 < raised.point_over(supplies.free_place(garden)).y < F32(height - foot)
}
