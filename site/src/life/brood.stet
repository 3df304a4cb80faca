// Hatching day, when the pots open one by one and the young sit on top of them to dry their wings.
import random { Rng }
import shading { direction, vec2 }
import ../rules/calendar { Date, building_ticks, tick_seconds, ticks_per_second }
import ../rules/hatching { Appetite, Outcome }
import ../rules/layout { PotId }
import ../rules/pot { Pot, coil_count }
import ../rules/wall { Wall }
import ./body { Body }
import ./news { Event }

const first_hatching = building_ticks + 4 * ticks_per_second
const hatching_interval = ticks_per_second

// Three caterpillars are enough for half of the grubs.
const appetites: List<Appetite> = [3, 3, 4, 5]

// The young take it in turns to try their wings, and all fly off as the light goes.
const seconds_between_flights: F32 = 17
const flight_seconds: F32 = 4

// `age` is in seconds. The body is only seen if something living came out.
pub data Hatchling { pot: PotId, outcome: Outcome, body: Body, age: F32 = 0 }

pub type Brood { pub readonly hatched: List<Hatchling> = [] }

pub fn Brood.new() -> Brood { Brood {} }

pub fn Brood.of_pot(self, pot: PotId) -> Hatchling? {
  @hatched.first_where(young => young.pot == pot)
}

// The oldest pots open first, so the news spreads along all of the ledges together.
fn Brood.next_pot(self, wall: Wall) -> PotId? {
  List
    .filled_by(layout.pot_count, id => PotId(id))
    .filter(id => wall.pots[id].has_egg and @of_pot(id) is none)
    .min_by(id => id % layout.pots_per_ledge)
}

pub fn Brood.is_complete(self, wall: Wall) -> Bool {
  @hatched.size == wall.pots.count(pot => pot.has_egg) and @hatched.all(young => young.age > 2)
}

pub fn Brood.step(edit self, wall: Wall, date: Date, edit rng: Rng, edit events: List<Event>) {
  // Each one's fate is settled by her own pot, and stays settled.
  claim every k, young in @hatched {
    if (old @hatched).get(k) is some(was) {
      young.pot == was.pot and young.outcome == was.outcome
    } else {
      is_fate_of(wall.pots[young.pot], young.outcome)
    }
  }

  for edit young in @hatched { young.step(date) }

  if date.tick < first_hatching or date.tick % hatching_interval != 0 { return }
  pot = @next_pot(wall) else return
  outcome = hatching.outcome_of(wall.pots[pot], appetites[rng.below(appetites.size)]) else return
  @hatched.push(Hatchling {
    pot,
    outcome,
    body: Body { at: layout.place_of(pot), clock: F32(pot) },
  })

  events.push(:hatched(pot, outcome))
}

spec fn is_fate_of(pot: Pot, outcome: Outcome) -> Bool {
  is_safe = pot.lid is not none and pot.intruders.is_empty()
  pot.has_egg
    and (if outcome == :cuckoo { not pot.intruders.is_empty() })
    and (if outcome == :daughter { is_safe and pot.food >= 3 })
    and (if is_safe and pot.food >= 5 { outcome == :daughter })
}

pub fn Hatchling.is_alive(self) -> Bool { @outcome is :daughter | :cuckoo }

fn Hatchling.step(edit self, date: Date) {
  @age += tick_seconds
  perch = layout.rim_of(@pot, coil_count) - vec2(0, 2.6)
  if date.is_leaving_time() {
    @body.leave()
  } else if shading.modulo(@age, seconds_between_flights)
      > seconds_between_flights - flight_seconds {
    @body.fly_to(perch + direction(@age * 1.9 + F32(@pot)) * 11, 22)
  } else if @age > 0.7 {
    @body.visit(perch, if @age < 3 { 4 } else { 22 })
    if @body.lift < 0.5 { @body.settle(perch, vec2(0, -1)) }
  }
}
