// A cuckoo wasp's day: she picks a ledge, times its mother's absences, and slips into the open pot
// when she expects to have long enough.
import random { Rng }
import shading { Vec2, direction, sin, vec2 }
import ../rules/calendar { Date, tick_seconds }
import ../rules/conduct { differs_only_in_visitors, is_exposed }
import ../rules/layout { MotherId, PotId, are_within, mother_count, owner_of, pot_count }
import ../rules/mind { Figure }
import ../rules/pot { CuckooId, coil_count }
import ../rules/wall { Wall, cuckoo_sight, reach }
import ./body { Body }
import ./chance
import ./news { Event }
import ./routine { Routine, Stopwatch, worthwhile_absence }

const flight_speed: F32 = 28
const dash_speed: F32 = 32
const probing_seconds: F32 = 1.0
pub const laying_seconds: F32 = 0.7
const curled_seconds: F32 = 4
const patience_seconds: F32 = 22
const ripening_seconds: F32 = 18

// She lets the mother do most of the work, and waits until a pot has this much food.
const tempting_food = 3

// A mother who charges this close bowls her over.
const striking_distance: F32 = 5

pub data Stakeout { pot: PotId, perch: Vec2, stopwatch: Stopwatch = :unset }

pub type Activity =
  | resting(flower: Vec2)
  | approaching(Stakeout)
  | watching(Stakeout)
  | dashing(PotId)
  | probing(PotId)
  | laying(PotId)
  | curled

// `timer` is the seconds that she has spent on this activity, and `ripening` is the seconds until
// her next egg is ready. She has a routine for each mother.
pub type Cuckoo {
  pub readonly id: CuckooId,
  pub readonly body: Body,
  pub readonly activity: Activity,
  pub readonly timer: F32 = 0,
  pub readonly ripening: F32 = 0,
  pub readonly routines: [Routine; mother_count] = [Routine {}; mother_count],
  rng: Rng,
}
  // She only raids a mother whose absences she has timed, and found long enough.
  claim if @activity is :dashing(pot) | :probing(pot) | :laying(pot) {
    @routines[owner_of(pot)].is_long_enough()
  }

// She comes from far along the foot of the wall, so the mothers have settled in before she arrives.
pub fn Cuckoo.new(id: CuckooId, seed: u64) -> Cuckoo {
  var rng = random.new(seed)
  side: F32 = if id % 2 == 0 { -1 } else { 1 }
  at = vec2(layout.width / 2 + side * chance.between(edit rng, 200, 400), layout.ground - 5)
  flower = layout.flower_near(at.x)
  Cuckoo { id, body: Body { at, clock: F32(id) * 3.1 }, activity: :resting(flower), rng }
}

// Curled up, she passes for a bead, and no mother takes any notice of her.
pub fn Cuckoo.figure(self) -> Figure? {
  claim if result is some(figure) { identical(figure.at, @body.at) } else { @activity == :curled }

  if @activity == :curled { return none }
  Figure { at: @body.at, is_moving: @body.lift > 0.5 or @activity is :probing(_) | :laying(_) }
}

// She only raids a pot that she has seen left open herself, and is only ever inside one that the
// rules have let her into.
pub spec fn Cuckoo.is_entitled(self, wall: Wall) -> Bool {
  match @activity {
    :dashing(pot) | :probing(pot) => wall.pots[pot].witnesses.has(@id)
    :laying(pot) => wall.pots[pot].intruders.has(@id)
    else => true
  }
}

// `charges` are the places of the mothers who are chasing someone.
pub fn Cuckoo.step(
  edit self,
  edit wall: Wall,
  date: Date,
  charges: [Vec2],
  edit events: List<Event>,
) {
  spec before = old wall
  claim @id == old @id and differs_only_in_visitors(wall, before) and wall.used == before.used
  claim if (old self).is_entitled(before) { @is_entitled(wall) }

  // She only looks and enters from where she really is, and only in her own name.
  claim every id in 0..pot_count {
    wall.pots[id].witnesses == before.pots[id].witnesses
      or (wall.pots[id].witnesses == before.pots[id].witnesses + [@id]
        and is_exposed(
          id,
          before.pots[id],
          before.carriers[owner_of(id)].at,
          @body.at,
          cuckoo_sight,
        ))
  }

  claim every id in 0..pot_count {
    wall.pots[id].intruders == before.pots[id].intruders
      or (wall.pots[id].intruders == before.pots[id].intruders + [@id]
        and before.pots[id].witnesses.has(@id)
        and is_exposed(id, before.pots[id], before.carriers[owner_of(id)].at, @body.at, reach))
  }

  @timer += tick_seconds
  @ripening = max(@ripening - tick_seconds, 0)
  is_struck = charges.any(place => are_within(place, @body.at, striking_distance))
  if is_struck and @activity != :curled {
    events.push(:repelled(@body.at))
    @begin(:curled)
  }

  is_off_duty = date.is_night() or date.is_hatching_day()
  if is_off_duty and @activity is :approaching(_) | :watching(_) { @retreat() }
  match @activity {
    :resting(_) if date.is_leaving_time() => @body.leave()
    :resting(flower) => {
      @body.visit(flower, flight_speed)
      if @timer >= 4 and @ripening < 8 and not is_off_duty { @pick_ledge(wall) }
    }
    :approaching(stakeout) => if @body.fly_to(stakeout.perch, flight_speed) {
      @begin(:watching(stakeout))
    }
    :watching(stakeout) => @watch(edit wall, stakeout)
    :dashing(pot) => @dash(wall, pot)
    :probing(pot) => @probe(edit wall, pot, edit events)
    :laying(pot) => {
      @body.settle(mouth_of(pot), vec2(0, -1))
      if @timer >= laying_seconds { @retreat() }
    }
    :curled => {
      @body.tumble(layout.ground + 3)
      if @timer >= curled_seconds { @retreat() }
    }
  }
}

fn Cuckoo.begin(edit self, activity: Activity) {
  proved require if activity is :dashing(pot) | :probing(pot) | :laying(pot) {
    @routines[owner_of(pot)].is_long_enough()
  }

  (@activity, @timer) = (activity, 0)
}

fn mouth_of(pot: PotId) -> Vec2 { layout.rim_of(pot, coil_count) }

fn Cuckoo.retreat(edit self) {
  @begin(:resting(layout.flower_near(@body.at.x + chance.between(edit @rng, -30, 30))))
}

// ## Choosing whom to rob

fn Cuckoo.pick_ledge(edit self, wall: Wall) {
  appeals = List.filled_by(mother_count, mother => @appeal(wall, mother))
  mother = @rng.weighted(appeals) else return @retreat()
  pot = pot_in_progress(wall, mother) else return @retreat()

  // She lurks to one side of the pot and a little above it, away from the mother's usual path.
  side: F32 = if @rng.chance(0.5) { 1 } else { -1 }
  offset = direction(chance.between(edit @rng, -0.75, -0.15)) * chance.between(edit @rng, 12, 18)
  @begin(:approaching(Stakeout {
    pot,
    perch: layout.place_of(pot) + vec2(offset.x * side, offset.y),
  }))
}

fn pot_in_progress(wall: Wall, mother: MotherId) -> PotId? {
  for pot in layout.first_pot_of(mother)..layout.first_pot_of(mother) + layout.pots_per_ledge {
    if wall.pots[pot].is_started() and not wall.pots[pot].is_sealed() { return pot }
  }

  none
}

// She's curious about strangers, and goes back to the mothers who stay away longest.
fn Cuckoo.appeal(self, wall: Wall, mother: MotherId) -> F64 {
  pot = wall.pots[pot_in_progress(wall, mother) else return 0.0]
  if pot.intruders.has(@id) { return 0.0 }
  routine = @routines[mother]
  slack = if routine.is_known() {
    shading.clamp(routine.usual - worthwhile_absence, 0.05, 3)
  } else {
    1
  }

  F64(slack) * (if pot.is_built() { 6.0 } else { 1.0 })
}

// ## Watching and raiding

fn Cuckoo.watch(edit self, edit wall: Wall, take stakeout: Stakeout) {
  proved require @activity is :watching(_)

  (pot, mother) = (stakeout.pot, owner_of(stakeout.pot))
  @body.settle(stakeout.perch, mouth_of(pot) - stakeout.perch)
  if stakeout.stopwatch.tick(wall.is_attended(pot)) is some(absence) {
    @routines[mother].learn(absence)
  }

  @activity = :watching(stakeout)

  is_left_open = wall.watch(pot, @id, @body.at)
  is_tempting = @ripening == 0 and wall.pots[pot].food >= tempting_food
  if is_left_open and is_tempting and @has_time(stakeout) {
    @begin(:dashing(pot))
  } else if wall.pots[pot].is_sealed() or @timer >= patience_seconds {
    @pick_ledge(wall)
  }
}

// She gives the mother a moment to get clear, and goes if the routine leaves her long enough.
fn Cuckoo.has_time(self, stakeout: Stakeout) -> Bool {
  routine = @routines[owner_of(stakeout.pot)]
  left = routine.time_left(stakeout.stopwatch) else return false
  routine.is_long_enough() and routine.usual - left >= 0.2 and left >= worthwhile_absence - 0.3
}

fn Cuckoo.dash(edit self, wall: Wall, pot: PotId) {
  proved require @activity == :dashing(pot)

  if @body.fly_to(mouth_of(pot) - vec2(0, 1.4), dash_speed) { @begin(:probing(pot)) }
  if not wall.is_left_open(pot) { @retreat() }
}

// She feels round the rim with her antennae, and then backs in.
fn Cuckoo.probe(edit self, edit wall: Wall, pot: PotId, edit events: List<Event>) {
  proved require @activity == :probing(pot)

  outward = direction(sin(@timer * 9) * 0.6 - 1.57)
  @body.settle(mouth_of(pot) + outward * 1.6, -outward)
  if not wall.is_left_open(pot) { return @retreat() }
  if @timer >= probing_seconds and wall.intrude(pot, @id, @body.at) {
    events.push(:intruded(pot))
    @ripening = ripening_seconds
    @begin(:laying(pot))
  }
}
