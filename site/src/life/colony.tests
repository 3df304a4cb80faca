// These watch whole summers from outside, as a viewer would, and keep their own accounts. So they
// check the part that the proofs don't cover: that the wasps really are where the rules are told.
import shading { vec2 }
import ../rules/cargo { Cargo, Clay }
import ../rules/calendar { building_ticks }
import ../rules/layout { are_within, owner_of, place_of, pot_count }

// `delivered` is what was seen to go into each pot. `seen_open` pairs a cuckoo with a pot.
data Onlooker {
  delivered: List<List<Cargo>> = List.filled(pot_count, []),
  seen_open: Set<(Int, Int)> = Set(),
  intrusions: Int = 0,
}

fn Onlooker.check_loads(edit self, before: Colony, after: Colony) {
  for mother in after.mothers {
    (was, now) = (before.wall.carriers[mother.id].load, after.wall.carriers[mother.id].load)
    expect after.wall.carriers[mother.id].at == mother.body.at
    expect are_within(mother.body.at, before.mothers[mother.id].body.at, 1)
    if was is none and now is some(cargo) {
      expect before.wall.sources.any(
        source => source.cargo == cargo and are_within(source.at, mother.body.at, 4.5)
      )
    }

    if was is some(cargo) and now is none {
      pot = before.mothers[mother.id].pot
      expect are_within(place_of(pot), mother.body.at, 6.5)
      @delivered[pot].push(cargo)
    }
  }
}

fn Onlooker.check_cuckoos(edit self, before: Colony, after: Colony) {
  for id, pot in after.wall.pots {
    is_unattended = not are_within(after.mothers[owner_of(id)].body.at, place_of(id), 6.5)
    for cuckoo in after.cuckoos {
      if cuckoo.activity == :laying(id) { expect not pot.is_sealed() }
      if pot.intruders[before.wall.pots[id].intruders.size..].has(cuckoo.id) {
        expect @seen_open.has((cuckoo.id, id)) and is_unattended
        expect are_within(cuckoo.body.at, place_of(id), 6.5)
        @intrusions += 1
      }

      is_looking = cuckoo.activity is :watching(stakeout) and stakeout.pot == id
      if is_looking and is_unattended and pot.is_open() { @seen_open.add((cuckoo.id, id)) }
    }
  }
}

fn Onlooker.check_pots(self, colony: Colony) {
  for id, pot in colony.wall.pots {
    var contents: List<Cargo> = pot.coils.map(clay => :pellet(clay))
    contents.grow_by(pot.food, :caterpillar)
    if pot.lid is some(clay) { contents.push(:pellet(clay)) }
    expect contents == @delivered[id]
  }
}

fn Onlooker.watch_tick(edit self, edit colony: Colony) {
  before = copy colony
  colony.step()
  if colony.date.summer > before.date.summer {
    @check_pots(before)
    self = Onlooker {}
    return
  }

  @check_loads(before, colony)
  @check_cuckoos(before, colony)
}

test "all summer, pots hold what was flown to them, and cuckoos enter only those they watched" {
  set_time_limit(3m)
  var colony = Colony.new(each(1, 2), cuckoo_count: 5), onlooker = Onlooker {}
  for _ in 0..building_ticks - 1 { onlooker.watch_tick(edit colony) }
  onlooker.check_pots(colony)
  expect colony.wall.pots.count(pot => pot.is_sealed()) >= 15 and onlooker.intrusions >= 2
}

test "until a mother sees a cuckoo, they all do just what they would in a world without any" {
  seed: u64 = each(1, 2, 3, 4)
  var stalked = Colony.new(seed, cuckoo_count: 2), alone = Colony.new(seed, cuckoo_count: 0)
  while stalked.mothers.all(mother => mother.mind.since_sighting is none) {
    expect stalked.mothers.map(mother => mother.body) == alone.mothers.map(mother => mother.body)
    stalked.step()
    alone.step()
  }

  expect stalked.date.tick > 4 * ticks_per_second
}

// Moves on a wall that no cuckoo ever touches. Each mother is only shown those that she can see.
fn step_sheltered(edit twin: Colony, cuckoos: [Cuckoo]) {
  var events = List<Event>()
  twin.date = twin.date.next()
  if twin.date.tick % replenishing_ticks == 0 { supplies.replenish(edit twin.wall, edit twin.rng) }
  figures = cuckoos.filter_map(cuckoo => cuckoo.figure())
  for edit mother in twin.mothers {
    seen = figures.filter(figure => mother.eyes().can_see(figure))
    mother.step(edit twin.wall, twin.date, seen, edit events)
  }
}

test "all summer, mothers do just what they would if there were no cuckoos but those they see" {
  set_time_limit(3m)
  var real = Colony.new(each(1, 2, 3), cuckoo_count: 5)
  var twin = copy real
  for _ in 0..building_ticks {
    step_sheltered(edit twin, real.cuckoos)
    real.step()
    for id, mother in real.mothers {
      other = twin.mothers[id]
      expect (mother.body, mother.activity, mother.sealing)
        == (other.body, other.activity, other.sealing)
    }
  }

  expect real.wall.pots.count(pot => not pot.intruders.is_empty()) >= 2
  expect real.mothers.all(mother => mother.mind.since_sighting is not none)
  expect twin.wall.pots == real.wall.pots.map(pot => pot.without_visitors())
}

test "on hatching day every egg is accounted for, and then the daughters take over" {
  set_time_limit(3m)
  var colony = Colony.new(1)
  colony.run_for(386)
  report = colony.last_report else panic("the pots should have hatched")
  expect report.scores.all(score => score.jars == score.daughters + score.cuckoos + score.lost)
  expect report.scores.sum(score => score.jars) == colony.wall.pots.count(pot => pot.has_egg)
  expect report.scores.sum(score => score.cuckoos)
    == colony.wall.pots.count(pot => pot.is_sealed() and not pot.intruders.is_empty())

  lump = colony.put_out(:pellet(:chalk), vec2(8, 30)) else panic("there should be room")
  colony.run_for(10)
  expect colony.wall.sources.has(lump)
  expect colony.date.summer == 2 and colony.wall.pots.all(pot => not pot.is_started())
  expect colony.last_report == report and colony.cuckoos.size == report.cuckoos_next_summer()
  parents = colony.mothers.filter_map(mother => mother.parent)
  expect parents.size >= 4
  expect parents.all(name => report.scores.any(score => score.name == name and score.daughters > 0))
}

test "left to itself, the wall has both daughters and cuckoos summer after summer" {
  set_time_limit(3m)
  var colony = Colony.new(5)
  for summer in 1..=6 {
    colony.run_for(396)
    report = colony.last_report else panic("the pots should have hatched")
    expect report.summer == summer and report.scores.sum(score => score.daughters) >= 5
    expect report.scores.sum(score => score.cuckoos) >= 1
  }
}

type Meddling = put_out(Cargo, x: u8, y: u8) | sweep(x: u8, y: u8) | wait

test "the rules hold whatever the viewer puts out or sweeps away" (meddlings: List<Meddling>) {
  set_time_limit(3m)
  var colony = Colony.new(3), onlooker = Onlooker {}
  for meddling in meddlings {
    match meddling {
      :put_out(cargo, x, y) => _ = colony.put_out(cargo, vec2(F32(x), F32(y)))
      :sweep(x, y) => _ = colony.sweep(vec2(F32(x), F32(y)))
      :wait => for _ in 0..2 * ticks_per_second { onlooker.watch_tick(edit colony) }
    }
  }

  onlooker.check_pots(colony)
}

// How many jars are robbed in a summer, if the viewer keeps the only supplies at these places.
fn robberies(places: [Vec2], seed: u64) -> Int {
  var colony = Colony.new(seed, cuckoo_count: 4)
  for _ in 0..building_ticks / ticks_per_second {
    while colony.wall.sources.first()?.at is some(at) { _ = colony.sweep(at) }
    for place in places {
      _ = colony.put_out(:caterpillar, place)
      _ = colony.put_out(:pellet(:plum), place)
    }

    colony.run_for(1)
  }

  colony.wall.pots.count(pot => not pot.intruders.is_empty())
}

test "supplies in the corners cost several times as many jars as supplies by the ledges" {
  set_time_limit(3m)
  seeds: List<u64> = [1, 2, 3, 4]
  near = List.filled_by(mother_count, id => layout.ledge_of(id))
  far = [vec2(4, 88), vec2(5, 88), vec2(155, 88), vec2(156, 88)]
  expect seeds.sum(seed => robberies(far, seed)) > 4 * seeds.sum(seed => robberies(near, seed))
}
