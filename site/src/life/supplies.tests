test "supplies stay where they're put, unless that's outside the garden" {
  expect free_place(vec2(12, 70)) == vec2(12, 70)
  expect free_place(vec2(-50, 300)) == vec2(4, 91)
}

test "supplies never cover a pot" (x: u8, y: u8) {
  place = free_place(vec2(F32(x), F32(y)))
  for pot in 0..layout.pot_count {
    expect not layout.are_within(place, layout.place_of(pot), 5.5)
  }
}

test "a tap beside the garden puts the supply level with it, at the nearest edge" {
  expect free_place(vec2(-30, 56)) == vec2(4, 56) and free_place(vec2(200, 40)) == vec2(156, 40)
}
