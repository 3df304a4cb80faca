// These watch whole summers from outside, as a viewer would, and keep their own accounts. So they
// check the parts that the proofs don't cover: that the wasps fly from place to place, that the
// rules' distances are the ones on the screen, and that a cuckoo is out before the lid goes on.
import random
import shading { Vec2, vec2 }
import ../rules/calendar { building_ticks, summer_ticks, ticks_per_second }
import ../rules/cargo { Cargo, Clay }
import ../rules/layout { mother_count, owner_of, place_of, pot_count }
import ../rules/mind { Reason }
import ../rules/pot { Pot }
import ./colony { Colony }

// This doesn't use the code's own function, so that a slip there would show.
fn are_within(a: Vec2, b: Vec2, distance: F32) -> Bool {
  (a.x - b.x).powi(2) + (a.y - b.y).powi(2) <= distance * distance
}

// `delivered` is what was seen to go into each pot. `seen_open` pairs a cuckoo with a pot.
// `last_chance` is the latest tick at which each mother could have seen a cuckoo.
data Onlooker {
  delivered: List<List<Cargo>> = List.filled(pot_count, []),
  seen_open: Set<(Int, Int)> = Set(),
  last_chance: List<Int> = List.filled(mother_count, -summer_ticks),
  intrusions: Int = 0,
  reasons: Set<Reason> = Set(),
}

// One who comes in partway through a summer takes the pots as they are.
fn Onlooker.joining(colony: Colony) -> Onlooker {
  var onlooker = Onlooker { delivered: colony.wall.pots.map(contents_of) }
  for id, pot in colony.wall.pots {
    for cuckoo in pot.witnesses { onlooker.seen_open.add((cuckoo, id)) }
  }

  for id, mother in colony.mothers {
    if mother.mind.since_sighting is some(ticks) {
      onlooker.last_chance[id] = colony.date.tick - ticks
    }
  }

  onlooker
}

fn Onlooker.check_loads(edit self, before: Colony, after: Colony) {
  for mother in after.mothers {
    (was, now) = (before.wall.carriers[mother.id].load, after.wall.carriers[mother.id].load)
    expect after.wall.carriers[mother.id].at == mother.body.at
    expect are_within(mother.body.at, before.mothers[mother.id].body.at, 1)
    if was is none and now is some(cargo) {
      expect before.wall.supplies.any(
        supply => supply.cargo == cargo and are_within(supply.at, mother.body.at, 4.5)
      )
    }

    if was is some(cargo) and now is none {
      pot = before.mothers[mother.id].pot
      expect are_within(place_of(pot), mother.body.at, 6.5)
      expect after.brood.of_pot(pot) is none
      @delivered[pot].push(cargo)
    }
  }
}

fn Onlooker.check_cuckoos(edit self, before: Colony, after: Colony) {
  for id, cuckoo in after.cuckoos {
    expect are_within(cuckoo.body.at, before.cuckoos[id].body.at, 2.5)
  }

  for id, pot in after.wall.pots {
    is_unattended = not are_within(after.mothers[owner_of(id)].body.at, place_of(id), 6.5)
    for cuckoo in after.cuckoos {
      if cuckoo.activity == :laying(id) { expect not pot.is_sealed() }
      if pot.intruders[before.wall.pots[id].intruders.size..].has(cuckoo.id) {
        expect @seen_open.has((cuckoo.id, id)) and is_unattended
        expect are_within(cuckoo.body.at, place_of(id), 6.5)
        @intrusions += 1
      }

      is_looking = cuckoo.activity is :watching(stakeout) and stakeout.pot == id
      is_in_sight = are_within(cuckoo.body.at, place_of(id), 26)
      if is_looking and is_in_sight and is_unattended and pot.is_open() {
        @seen_open.add((cuckoo.id, id))
      }
    }
  }
}

// A mother who chases or guards has had a cuckoo close by or in front of her, and not long ago.
fn Onlooker.check_alarms(edit self, before: Colony, after: Colony) {
  for id, mother in after.mothers {
    (at, facing) = (before.mothers[id].body.at, before.mothers[id].body.facing)
    could_see = before.cuckoos.any(cuckoo => {
      offset = cuckoo.body.at - at
      are_within(
        cuckoo.body.at,
        at,
        if offset.dot(facing) > offset.length() / 2 { 19.1 } else { 4.1 },
      )
    })

    if could_see { @last_chance[id] = after.date.tick }
    if mother.activity is :chasing(_) | :guarding {
      expect after.date.tick - @last_chance[id] < 3 * ticks_per_second
    }
  }
}

// The fifth dusk comes 322 seconds into the summer.
fn check_eggs_and_lids(before: Colony, after: Colony) {
  expect after.wall.pots.all(pot => not pot.is_sealed() or pot.food >= 3)
  for id, mother in after.mothers {
    was = before.mothers[id].activity
    if mother.activity == :laying and was != :laying { expect after.date.tick < 302 * 60 }
    if mother.activity is :fetching(_) and was is not :fetching(_) {
      expect after.date.tick % (66 * 60) < 58 * 60 and after.date.tick < 322 * 60
    }
  }
}

fn contents_of(pot: Pot) -> List<Cargo> {
  var contents: List<Cargo> = pot.coils.map(clay => :pellet(clay))
  contents.grow_by(pot.food, :caterpillar)
  if pot.lid is some(clay) { contents.push(:pellet(clay)) }
  contents
}

fn Onlooker.check_pots(self, colony: Colony) {
  expect colony.wall.pots.map(contents_of) == @delivered
}

fn Onlooker.watch_tick(edit self, edit colony: Colony) {
  before = copy colony
  for event in colony.step() {
    if event is :sealed(_, reason) { @reasons.add(reason) }
  }

  if colony.date.summer > before.date.summer {
    @check_pots(before)
    expect colony.wall.supplies[..before.wall.supplies.size] == before.wall.supplies
    self = Onlooker { intrusions: @intrusions, reasons: @reasons }
    return
  }

  @check_loads(before, colony)
  @check_cuckoos(before, colony)
  @check_alarms(before, colony)
  check_eggs_and_lids(before, colony)
}

test "all summer, pots hold what was flown to them, and cuckoos enter only those they watched" {
  set_time_limit(3m)
  var colony = Colony.new(each(1, 2), cuckoo_count: 5), onlooker = Onlooker {}
  for _ in 0..building_ticks - 1 { onlooker.watch_tick(edit colony) }
  onlooker.check_pots(colony)
  expect colony.wall.pots.count(pot => pot.is_sealed()) >= 15 and onlooker.intrusions >= 2
}

// ## Meddling

type Meddling = put_out(Cargo, x: u8, y: u8) | sweep(x: u8, y: u8) | sweep_all(is_mud: Bool) | wait

fn Onlooker.meddle(edit self, edit colony: Colony, meddling: Meddling) {
  match meddling {
    :put_out(cargo, x, y) => _ = colony.put_out(cargo, vec2(F32(x), F32(y)))
    :sweep(x, y) => _ = colony.sweep(vec2(F32(x), F32(y)))
    :sweep_all(is_mud) => while colony.wall.supplies.last_where(
      supply => supply.cargo.is_mud() == is_mud
    )?.at is some(at) {
      expect colony.sweep(at) is not none
    }
    :wait => for _ in 0..2 * ticks_per_second { @watch_tick(edit colony) }
  }
}

// Each is a moment before something happens that meddling might upset.
type Scene = dawn | raid | fright | late_sealing | hatching | winter

fn Scene.is_set(self, colony: Colony) -> Bool {
  match self {
    :dawn => true
    :raid => colony.cuckoos.any(cuckoo => cuckoo.activity is :probing(_))
    :fright => colony.mothers.any(mother => mother.sealing == :afraid)
    :late_sealing => colony.mothers.any(mother => mother.sealing == :summer_ending)
    :hatching => colony.date.is_hatching_day()
    :winter => colony.date.tick == summer_ticks - ticks_per_second
  }
}

fn set_scene(scene: Scene) -> Colony {
  var colony = Colony.new(3)
  while not scene.is_set(colony) {
    colony.step()
    if colony.date.summer > 1 { panic("it never happened") }
  }

  colony
}

test "the rules hold whatever the viewer puts out or sweeps away, at any turn of the summer" (
  scene: Scene,
  meddlings: List<Meddling>,
) {
  set_time_limit(3m)
  var colony = set_scene(scene)
  var onlooker = Onlooker.joining(colony)
  for meddling in meddlings { onlooker.meddle(edit colony, meddling) }

  // This is long enough for the trips that were under way to end.
  for _ in 0..12 * ticks_per_second { onlooker.watch_tick(edit colony) }
  onlooker.check_pots(colony)
}

test "the rules hold through two summers of meddling, with raids and every reason to seal" {
  set_time_limit(3m)
  seed: u64 = each(1, 2, 3)
  var colony = Colony.new(seed, cuckoo_count: 5), onlooker = Onlooker {}, rng = random.new(seed)

  // It goes on for longer if, by chance, no mother has yet had one of the reasons.
  while colony.date.summer <= (if onlooker.reasons.size == Reason.all.size { 2 } else { 4 }) {
    (x, y) = (u8(rng.below(160)), u8(rng.below(100)))
    onlooker.meddle(edit colony, match rng.below(20) {
      0 => :put_out(:caterpillar, x, y)
      1 => :put_out(:pellet(Clay.all[rng.below(5)]), x, y)
      2 | 3 => :sweep(x, y)
      4 | 5 => :sweep_all(rng.chance(0.5))
      else => :wait
    })
  }

  expect onlooker.intrusions >= 2
  expect Reason.all.all(reason => onlooker.reasons.has(reason))
}
