import shading { vec2 }
import ./pot { coil_count }

const heap = vec2(10, 90)

// The pot's owner flies to a new source, and brings one thing back from it.
pub fn bring(edit wall: Wall, pot: PotId, cargo: Cargo) {
  wall.supply(Source { at: heap, cargo, left: 1 })
  wall.move(owner_of(pot), heap)
  is_held = wall.pick_up(owner_of(pot), wall.sources.size - 1)
  wall.move(owner_of(pot), place_of(pot))
  if not (is_held and wall.unload(pot)) { panic("the trip failed") }
}

// Builds a pot and lays its egg, and leaves its owner there.
pub fn build(edit wall: Wall, pot: PotId, food: Int = 0) {
  for _ in 0..coil_count { bring(edit wall, pot, :pellet(:ochre)) }
  wall.lay_egg(pot)
  for _ in 0..food { bring(edit wall, pot, :caterpillar) }
}

test "a pellet goes from a source to a mother's jaws to her pot" {
  var wall = Wall.new()
  wall.supply(Source { at: heap, cargo: :pellet(:slate), left: 2 })
  wall.move(1, heap)
  expect wall.pick_up(1, 0) and wall.sources[0].left == 1
  expect not wall.pick_up(1, 0)
  expect not wall.unload(7)

  wall.move(1, place_of(7))
  expect wall.unload(7) and wall.pots[7].coils == [:slate]
  expect not wall.unload(7)
}

test "a source is gone once it's empty or swept away" {
  var wall = Wall.new()
  bring(edit wall, 0, :pellet(:plum))
  expect wall.sources.is_empty()

  wall.supply(Source { at: heap, cargo: :caterpillar, left: 5 })
  expect wall.sweep(heap + vec2(8, 0)) is none
  expect wall.sweep(heap + vec2(6, 0))?.left == 5 and wall.sources.is_empty()
}

test "a cuckoo learns nothing from a pot that's attended, or too far away to see" {
  var wall = Wall.new()
  build(edit wall, 0)
  expect not wall.watch(0, 9, place_of(0) + vec2(10, 0))
  wall.move(0, heap)
  expect not wall.watch(0, 9, place_of(0) + vec2(27, 0))
  expect not wall.intrude(0, 9, place_of(0))

  expect wall.watch(0, 9, place_of(0) + vec2(25, 0))
  expect wall.intrude(0, 9, place_of(0))
}

test "a mother at her pot keeps out a cuckoo who saw it left open" {
  var wall = Wall.new()
  build(edit wall, 0)
  wall.move(0, heap)
  expect wall.watch(0, 9, place_of(0))
  wall.move(0, place_of(0))
  expect not wall.intrude(0, 9, place_of(0))
}
