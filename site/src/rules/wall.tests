import shading { vec2 }
import ./pot { coil_count }

const heap = vec2(10, 90)

// The pot's owner flies to a new supply, and brings one thing back from it.
pub fn bring(edit wall: Wall, pot: PotId, cargo: Cargo) {
  wall.add_supply(Supply { at: heap, cargo, left: 1 })
  wall.move(owner_of(pot), heap)
  is_held = wall.pick_up(owner_of(pot), wall.supplies.size - 1)
  wall.move(owner_of(pot), place_of(pot))
  if not (is_held and wall.unload(pot)) { panic("the trip failed") }
}

// Builds a pot and lays its egg, and leaves its owner there.
pub fn build(edit wall: Wall, pot: PotId, food: Int = 0) {
  for _ in 0..coil_count { bring(edit wall, pot, :pellet(:ochre)) }
  wall.lay_egg(pot)
  for _ in 0..food { bring(edit wall, pot, :caterpillar) }
}

test "a pellet goes from a supply to a mother's jaws to her pot" {
  var wall = Wall.new()
  wall.add_supply(Supply { at: heap, cargo: :pellet(:slate), left: 2 })
  wall.move(1, heap)
  expect wall.pick_up(1, 0) and wall.supplies[0].left == 1
  expect not wall.pick_up(1, 0)
  expect not wall.unload(7)

  wall.move(1, place_of(7))
  expect wall.unload(7) and wall.pots[7].coils == [:slate]
  expect not wall.unload(7)
}

test "a supply is gone once it's empty or swept away" {
  var wall = Wall.new()
  bring(edit wall, 0, :pellet(:plum))
  expect wall.supplies.is_empty()

  wall.add_supply(Supply { at: heap, cargo: :caterpillar, left: 5 })
  expect wall.sweep(heap + vec2(8, 0), Date {}) is none
  expect wall.sweep(heap + vec2(6, 0), Date {})?.left == 5 and wall.supplies.is_empty()
}

test "the viewer has used what's in their supplies, and what has been taken from them" {
  var wall = Wall.new()
  wall.move(1, heap)
  wall.add_supply(Supply { at: heap, cargo: :pellet(:slate), left: 9 })
  wall.add_supply(Supply { at: heap, cargo: :pellet(:plum), left: 3, is_flagged: true })
  wall.add_supply(Supply { at: heap, cargo: :caterpillar, left: 5, is_flagged: true })
  expect wall.pick_up(1, 1) and wall.used == Stock { pellets: 3, caterpillars: 5 }

  for _ in 0..3 { expect wall.sweep(heap, Date {}) is not none }
  expect wall.used == Stock { pellets: 1 }
}

test "a cuckoo learns nothing from a pot that's attended, or too far away to see" {
  var wall = Wall.new()
  build(edit wall, 0)
  expect not wall.watch(0, 9, place_of(0) + vec2(10, 0))
  wall.move(0, heap)
  expect not wall.watch(0, 9, place_of(0) + vec2(27, 0))
  expect not wall.intrude(0, 9, place_of(0))

  expect wall.watch(0, 9, place_of(0) + vec2(25, 0))
  expect wall.intrude(0, 9, place_of(0))
}

test "a mother at her pot keeps out a cuckoo who saw it left open" {
  var wall = Wall.new()
  build(edit wall, 0)
  wall.move(0, heap)
  expect wall.watch(0, 9, place_of(0))
  wall.move(0, place_of(0))
  expect not wall.intrude(0, 9, place_of(0))
}

// These come from a small grid, so that supplies often overlap or are equally far from a tap.
type Step = Int where 0 <= it <= 12
type Left = Int where 1 <= it <= 8
data Heap { x: Step, y: Step, cargo: Cargo, left: Left }

test "a tap on the middle of a supply never takes one that isn't lying on top of it" (
  heaps: List<Heap>,
) {
  var laid = Wall.new()
  for Heap { x, y, cargo, left } in heaps {
    laid.add_supply(Supply { at: vec2(F32(x), F32(y)), cargo, left })
  }

  for index, tapped in laid.supplies {
    var wall = copy laid
    swept = wall.sweep(tapped.at, Date {}) else panic("nothing was swept")
    expect laid.supplies[index..].has(swept) and are_within(swept.at, tapped.at, swept.radius())
  }
}

fn lump_at(x: F32, left: Size = 14) -> Supply {
  Supply { at: vec2(x, 20), cargo: :pellet(:plum), left }
}

// Lays the supplies in order, and returns the one that a tap in line with them takes.
fn swept_from(supplies: [Supply], x: F32) -> Supply? {
  var wall = Wall.new()
  for supply in supplies { wall.add_supply(supply) }
  wall.sweep(vec2(x, 20), Date {})
}

test "from bare wall the broom takes the nearest within reach, or the newer of two as near" {
  expect swept_from([lump_at(10), lump_at(20)], 14) == lump_at(10)
  expect swept_from([lump_at(10), lump_at(20)], 15) == lump_at(20)
  expect swept_from([lump_at(20), lump_at(10)], 15) == lump_at(10)
  expect swept_from([lump_at(10)], 17) == lump_at(10)
  expect swept_from([lump_at(10)], 17.1) is none and swept_from([], 10) is none
}

test "a lump that's nearly used up no longer hides what's under it" {
  expect swept_from([lump_at(10), lump_at(13)], 10) == lump_at(13)
  expect swept_from([lump_at(10), lump_at(13, left: 1)], 10) == lump_at(10)
}
