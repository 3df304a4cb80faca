import shading { vec2 }
import ../rules/calendar { building_ticks }

// A colony in its first summer, round a wall that a test has filled.
pub fn with_wall(wall: Wall) -> Colony {
  var colony = Colony.new(1, cuckoo_count: 0)
  colony.wall = wall
  for mother in colony.mothers { colony.wall.move(mother.id, mother.body.at) }
  colony
}

test "until a mother sees a cuckoo, they all do just what they would in a world without any" {
  seed: u64 = each(1, 2, 3, 4)
  var stalked = Colony.new(seed, cuckoo_count: 2), alone = Colony.new(seed, cuckoo_count: 0)
  while stalked.mothers.all(mother => mother.mind.since_sighting is none) {
    expect stalked.mothers.map(mother => mother.body) == alone.mothers.map(mother => mother.body)
    stalked.step()
    alone.step()
  }

  expect stalked.date.tick > 4 * ticks_per_second
}

// Moves on a wall that no cuckoo ever touches. Each mother is only shown those that she can see.
fn step_sheltered(edit twin: Colony, cuckoos: [Cuckoo]) {
  var events = List<Event>()
  twin.date = twin.date.next()
  if twin.date.tick % replenishing_ticks == 0 { supplies.replenish(edit twin.wall, edit twin.rng) }
  figures = cuckoos.filter_map(cuckoo => cuckoo.figure())
  for edit mother in twin.mothers {
    seen = figures.filter(figure => mother.eyes().can_see(figure))
    mother.step(edit twin.wall, twin.date, seen, edit events)
  }
}

test "all summer, mothers do just what they would if there were no cuckoos but those they see" {
  set_time_limit(3m)
  var real = Colony.new(each(1, 2, 3), cuckoo_count: 5)
  var twin = copy real
  for _ in 0..building_ticks {
    step_sheltered(edit twin, real.cuckoos)
    real.step()
    for id, mother in real.mothers {
      other = twin.mothers[id]
      expect (mother.body, mother.activity, mother.sealing)
        == (other.body, other.activity, other.sealing)
    }
  }

  expect real.wall.pots.count(pot => not pot.intruders.is_empty()) >= 2
  expect real.mothers.all(mother => mother.mind.since_sighting is not none)
  expect twin.wall.pots == real.wall.pots.map(pot => pot.without_visitors())
}

test "on hatching day every egg is accounted for, and then the daughters take over" {
  set_time_limit(3m)
  var colony = Colony.new(1)
  colony.run_for(386)
  report = colony.last_report else panic("the pots should have hatched")
  expect report.scores.all(score => score.jars == score.daughters + score.cuckoos + score.lost)
  expect report.scores.sum(score => score.jars) == colony.wall.pots.count(pot => pot.has_egg)
  expect report.scores.sum(score => score.cuckoos)
    == colony.wall.pots.count(pot => pot.is_sealed() and not pot.intruders.is_empty())

  lump = colony.put_out(:pellet(:chalk), vec2(8, 30)) else panic("there should be room")
  colony.run_for(10)
  expect colony.wall.supplies.has(lump)
  expect colony.date.summer == 2 and colony.wall.pots.all(pot => not pot.is_started())
  expect colony.last_report == report and colony.cuckoos.size == report.cuckoos_next_summer()
  parents = colony.mothers.filter_map(mother => mother.parent)
  expect parents.size >= 4
  expect parents.all(name => report.scores.any(score => score.name == name and score.daughters > 0))
}

test "left to itself, the wall has both daughters and cuckoos summer after summer" {
  set_time_limit(3m)
  var colony = Colony.new(5)
  for summer in 1..=6 {
    colony.run_for(396)
    report = colony.last_report else panic("the pots should have hatched")
    expect report.summer == summer and report.scores.sum(score => score.daughters) >= 5
    expect report.scores.sum(score => score.cuckoos) >= 1
  }
}

// How many jars are robbed in a summer, if the viewer keeps the only supplies at these places.
fn robberies(places: [Vec2], seed: u64) -> Int {
  var colony = Colony.new(seed, cuckoo_count: 4)
  for _ in 0..building_ticks / ticks_per_second {
    while colony.wall.supplies.first()?.at is some(at) { _ = colony.sweep(at) }
    for place in places {
      _ = colony.put_out(:caterpillar, place)
      _ = colony.put_out(:pellet(:plum), place)
    }

    colony.run_for(1)
  }

  colony.wall.pots.count(pot => not pot.intruders.is_empty())
}

test "supplies in the corners cost several times as many jars as supplies by the ledges" {
  set_time_limit(3m)
  seeds: List<u64> = [1, 2, 3, 4]
  near = List.filled_by(mother_count, id => layout.ledge_of(id))
  far = [vec2(4, 88), vec2(5, 88), vec2(155, 88), vec2(156, 88)]
  expect seeds.sum(seed => robberies(far, seed)) > 4 * seeds.sum(seed => robberies(near, seed))
}

test "a chase at the last dusk breaks off Bea's trip for a lid, and her jar stays open" {
  var colony = Colony.new(8), has_broken_off = false
  while colony.date.tick < 8583 { colony.step() }
  _ = colony.put_out(:caterpillar, shading.vec2(92, 66))
  while not colony.date.is_hatching_day() {
    before = copy colony.mothers[1]
    colony.step()
    if before.pot == 9 and before.sealing is not none and before.activity is :fetching(_) {
      if colony.mothers[1].activity is :chasing(_) { has_broken_off = true }
    }
  }

  expect has_broken_off and colony.wall.pots[9].food == 3 and not colony.wall.pots[9].is_sealed()
}
