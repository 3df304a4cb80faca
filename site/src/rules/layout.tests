// The claims take these functions on trust, so the answers here were worked out by hand.

test "a distance is measured in a straight line, and includes its end" {
  expect are_within(vec2(1, 2), vec2(4, 6), 5) and are_within(vec2(4, 6), vec2(1, 2), 5)
  expect not are_within(vec2(1, 2), vec2(4, 6), 4.99)
  expect not are_within(vec2(0, 0), vec2(0, -8), 7) and not are_within(vec2(0, 0), vec2(-8, 0), 7)
}

test owner_of {
  0  => 0
  5  => 0
  6  => 1
  35 => 5
}

test "a ledge's pots stand on it in a row, from left to right" {
  for (pot, x, y) in [(0, 36.25, 27.4), (5, 71.75, 27.4), (20, 98.45, 47.4), (35, 137.75, 65.4)] {
    expect (F64(place_of(pot).x) - x).abs() < 0.01 and (F64(place_of(pot).y) - y).abs() < 0.01
  }
}
