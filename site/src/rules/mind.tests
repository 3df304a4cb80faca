import shading { vec2 }

const eyes = Eyes { at: vec2(0, 0), facing: vec2(1, 0) }
const jar_at = vec2(0, 3)

fn still(x: F32, y: F32) -> Figure { Figure { at: vec2(x, y), is_moving: false } }

fn moving(x: F32, y: F32) -> Figure { Figure { at: vec2(x, y), is_moving: true } }

// A mind that saw a cuckoo this many seconds ago.
fn scared(temperament: Temperament, seconds: Int) -> Mind {
  var mind = Mind.new(temperament)
  mind.look(eyes, [moving(5, 0)])
  for _ in 0..seconds * ticks_per_second { mind.look(eyes, []) }
  mind
}

test "she sees movement ahead of her, but little behind her" {
  expect eyes.can_see(moving(18, 0)) and not eyes.can_see(moving(20, 0))
  expect eyes.can_see(moving(10, 10)) and not eyes.can_see(moving(5, 10))
  expect eyes.can_see(still(-3, 0)) and not eyes.can_see(moving(-5, 0))
}

test "a still cuckoo hides from her unless it's close or she's on guard" {
  expect eyes.can_see(still(6, 0)) and not eyes.can_see(still(8, 0))
  expect Eyes { ..eyes, is_on_guard: true }.can_see(still(8, 0))
}

test "she chases the cuckoo that she sees, and not the one behind her" {
  var mind = Mind.new(:bold)
  mind.look(eyes, [moving(-6, 0), moving(12, 1)])
  expect mind.choose(Outlook { jar_at, food: 2, trip_seconds: 4 }) == :chase(vec2(12, 1))
}

test "after the same scare, one mother fetches, one guards and one seals" {
  outlook = Outlook { jar_at, food: 3, trip_seconds: 4 }
  expect scared(:bold, 2).choose(outlook) == :fetch
  expect scared(:watchful, 2).choose(outlook) == :guard
  expect scared(:wary, 2).choose(outlook) == :seal(:afraid)
}

test "a short trip or a faded scare is worth the risk" {
  expect scared(:wary, 20).choose(Outlook { jar_at, food: 3, trip_seconds: 6 }) == :seal(:afraid)
  expect scared(:wary, 20).choose(Outlook { jar_at, food: 3, trip_seconds: 2 }) == :fetch
  expect scared(:wary, 45).choose(Outlook { jar_at, food: 3, trip_seconds: 200 }) == :fetch
}

test "with no prey, she seals a jar that's half stocked and waits by one that isn't" {
  mind = Mind.new(:bold)
  expect mind.choose(Outlook { jar_at, food: 3, trip_seconds: none }) == :seal(:no_prey)
  expect mind.choose(Outlook { jar_at, food: 2, trip_seconds: none }) == :wait
}
