// A potter wasp's day: she builds, stocks and seals the pots on her ledge, one after another.
import math { pi }
import random { Rng }
import shading { Vec2, direction, sin, vec2 }
import ../rules/calendar { Date, tick_seconds }
import ../rules/conduct { is_fair_work, is_fed }
import ../rules/layout { MotherId, PotId, are_within, owner_of }
import ../rules/mind { Choice, Eyes, Figure, Mind, Outlook, Reason, Temperament }
import ../rules/pot { Food, Pot }
import ../rules/supply { Supply }
import ../rules/wall { Wall }
import ./body { Body }
import ./chance
import ./motives {
  has_looked, has_noticed_within, has_true_reason, is_on_errand, is_provoked, keeps_her_hours,
  puts_jar_first, sees_cuckoo_at_door,
}
import ./news { Event }
import ./supplies { Need, choose_supply, distance_to_nearest }

part unseen

const flight_speed: F32 = 38
const charge_speed: F32 = 46
const gathering_seconds: F32 = 0.8
const working_seconds: F32 = 0.9
const laying_seconds: F32 = 1.6
const longest_chase_seconds: F32 = 1.2

// She only turns on a cuckoo while she's this close to her pot.
const territory: F32 = 18

// Her jaws are this far ahead of her middle.
const neck: F32 = 2

pub type Activity =
  | fetching(Supply)
  | gathering(Supply)
  | returning
  | working
  | laying
  | guarding
  | chasing(Vec2)
  | waiting(Need)
  | sleeping
  | roaming(Vec2)

// `timer` is the seconds that she has spent on this activity. `sealing` is why she went for a lid,
// if she did. She has her own random numbers, so nothing that a cuckoo does can disturb them.
pub type Mother {
  pub readonly id: MotherId,
  pub readonly name: Text,
  pub readonly parent: Text?,
  pub readonly mind: Mind,
  pub readonly body: Body,
  pub readonly pot: PotId,
  pub readonly activity: Activity = :returning,
  pub readonly timer: F32 = 0,
  pub readonly sealing: Reason? = none,
  rng: Rng,
}
  // She only works on her own ledge.
  claim owner_of(@pot) == @id
  // Until she has noticed a cuckoo, she never chases, stands guard or seals a jar in fright.
  claim if @mind.since_sighting is none { not is_defense(@activity) and @sealing != :afraid }
  // In a chase, her timer keeps up with the ticks since she lost sight of the cuckoo.
  claim if @activity is :chasing(_) and @mind.since_sighting is some(ticks) {
    @timer >= longest_chase_seconds or F64(ticks) <= F64(@timer) * 61
  }

spec fn is_defense(activity: Activity) -> Bool { activity is :chasing(_) | :guarding }

// She arrives from over the top of the wall.
pub fn Mother.new(
  id: MotherId,
  name: Str,
  parent: Text?,
  temperament: Temperament,
  seed: u64,
) -> Mother {
  var rng = random.new(seed)
  at = vec2(chance.between(edit rng, 0, layout.width), chance.between(edit rng, -40, -10))
  body = Body { at, clock: F32(id) * 7.3 }
  Mother { id, name, parent, mind: Mind.new(temperament), body, pot: layout.first_pot_of(id), rng }
}

pub fn Mother.eyes(self) -> Eyes {
  claim identical(result.at, @body.at) and identical(result.facing, @body.facing)

  Eyes { at: @body.at, facing: @body.facing, is_on_guard: @activity is :guarding | :chasing(_) }
}

// How much of her load she has put in place, from 0.0 to 1.0.
pub fn Mother.work_done(self) -> F32 {
  if @activity == :working { min(@timer / working_seconds, 1) } else { 0 }
}

// The cuckoos go to her eyes and no further. unseen.stet proves that what she does only depends on
// those that she sees.
pub fn Mother.step(
  edit self,
  edit wall: Wall,
  date: Date,
  cuckoos: [Figure],
  edit events: List<Event>,
) {
  proved require identical(wall.carriers[@id].at, @body.at) and is_on_errand(self, wall)
  claim @id == old @id and identical(wall.carriers[@id].at, @body.at) and is_on_errand(self, wall)

  // She only responds to the cuckoos that she has noticed.
  claim has_looked(self, old self, cuckoos) and is_provoked(self, old self)
  claim puts_jar_first(self)

  // A lid only goes on for a reason that was true when she set off for it.
  claim has_true_reason(self, old self, wall, date)
  claim if wall.pots[old @pot].lid != old wall.pots[@pot].lid { old @sealing is not none }
  claim if is_fed(old wall.pots[@pot]) { is_fed(wall.pots[old @pot]) }

  claim keeps_her_hours(self, old self, date)
  claim if wall.pots[old @pot].has_egg != old wall.pots[@pot].has_egg { old @activity == :laying }

  // She only takes and leaves things where she really is, and only in her own name.
  claim is_fair_work(old @pot, old @body.at, old wall, wall)
  claim never uses Wall.add_supply

  @look_out(wall, date, cuckoos, edit events)
  @act(edit wall, date, edit events)
  wall.move(@id, @body.at)
}

fn Mother.look_out(edit self, wall: Wall, date: Date, cuckoos: [Figure], edit events: List<Event>) {
  // If she's free to defend her jar, she charges when she sees a cuckoo at its door, whatever else
  // she can see.
  claim if (old self).can_defend(wall) and sees_cuckoo_at_door(self) { @activity is :chasing(_) }

  @mind.look(@eyes(), cuckoos)
  @timer += tick_seconds
  if @intruder(wall, date) is some(place) {
    @begin(:chasing(place))
    events.push(:gave_chase(@id))
  }
}

fn Mother.begin(edit self, activity: Activity) {
  proved require not is_defense(activity) or @mind.since_sighting is not none
  proved require activity is not :chasing(_) or @mind.since_sighting == 0

  (@activity, @timer) = (activity, 0)
}

fn Mother.can_defend(self, wall: Wall) -> Bool {
  is_free = @activity is :fetching(_) | :returning | :guarding | :waiting(_)
  is_free and are_within(@body.at, layout.place_of(@pot), territory) and wall.pots[@pot].is_open()
}

// Where the cuckoo is that she should break off to chase, if there is one.
fn Mother.intruder(self, wall: Wall, date: Date) -> Vec2? {
  claim if @can_defend(wall) and sees_cuckoo_at_door(self) { result is not none }

  if not @can_defend(wall) { return none }
  :chase(place) = @choice(wall.pots[@pot].food, wall.supplies, date) else return none
  is_threat =
    @activity == :guarding or are_within(place, layout.place_of(@pot), @mind.temperament.doorstep)
  if is_threat { place } else { none }
}

// ## Doing

fn Mother.act(edit self, edit wall: Wall, date: Date, edit events: List<Event>) {
  proved require is_on_errand(self, wall)
  claim is_on_errand(self, wall) and identical(@mind, old @mind)
  claim is_provoked(self, old self) and has_true_reason(self, old self, wall, date)
  claim is_fair_work(old @pot, old wall.carriers[@id].at, old wall, wall)
  claim puts_jar_first(self) and keeps_her_hours(self, old self, date)

  rim = layout.rim_of(@pot, wall.pots[@pot].coils.size)
  match @activity {
    :fetching(supply) => if @body.fly_to(@stance_at(supply), flight_speed) {
      @begin(:gathering(supply))
    }
    :gathering(supply) => @gather(edit wall, supply, edit events)
    :returning => if @body.fly_to(rim - vec2(0, neck), flight_speed) { @land(wall, date) }
    :working => {
      // She spreads her load round the rim.
      outward = direction(sin(@timer * 7) * 0.8 - pi / 2)
      @body.settle(rim + outward * neck, -outward)
      if @timer >= working_seconds { @unload(edit wall, date, edit events) }
    }
    :laying => {
      @body.settle(rim - vec2(0, neck + 0.8), vec2(0, -1))
      if @timer >= laying_seconds {
        wall.lay_egg(@pot)
        @decide(wall, date)
      }
    }
    :guarding => {
      @body.settle(rim, @body.facing.rotate(direction(0.17)))
      if not @mind.is_keeping_vigil() { @decide(wall, date) }
    }
    :chasing(place) => @chase(place)
    :waiting(_) | :sleeping => {
      @body.settle(rim - vec2(0, 0.5), vec2(if @id % 2 == 0 { 1 } else { -1 }, 0))
      if @timer >= 0.5 { @decide(wall, date) }
    }
    :roaming(flower) => @roam(flower, date)
  }
}

// Each mother has her own side of a supply, so that several can work at it together.
fn Mother.stance_at(self, supply: Supply) -> Vec2 {
  supply.at + direction(F32(@id) * 0.62 - 3.1) * (neck + 1.4)
}

fn Mother.gather(edit self, edit wall: Wall, supply: Supply, edit events: List<Event>) {
  proved require is_on_errand(self, wall) and identical(@activity, :gathering(supply))
  claim is_on_errand(self, wall) and is_fair_work(@pot, old wall.carriers[@id].at, old wall, wall)

  inward = (supply.at - @stance_at(supply)).normalize_or_zero()
  @body.settle(@stance_at(supply) + inward * (sin(@timer * 20) * 0.5), inward)
  if @timer < gathering_seconds { return }

  // Someone may have taken the last of it, in which case she goes home with nothing.
  found = wall.supplies.find_where(other => other.at == supply.at and other.cargo == supply.cargo)
  if found is some(index) and wall.pick_up(@id, index) {
    events.push(:gathered(supply.at, supply.cargo))
  }

  @begin(:returning)
}

fn Mother.land(edit self, wall: Wall, date: Date) {
  proved require is_on_errand(self, wall) and @activity == :returning

  if wall.carriers[@id].load is none { @decide(wall, date) } else { @begin(:working) }
}

fn Mother.unload(edit self, edit wall: Wall, date: Date, edit events: List<Event>) {
  proved require is_on_errand(self, wall) and @activity == :working
  claim is_on_errand(self, wall) and identical(@mind, old @mind)
  claim is_provoked(self, old self) and has_true_reason(self, old self, wall, date)
  claim is_fair_work(old @pot, old wall.carriers[@id].at, old wall, wall)

  if not wall.unload(@pot) { panic("she only fetches what her pot has room for") }
  if wall.pots[@pot].is_sealed() and @sealing.take() is some(reason) {
    events.push(:sealed(@pot, reason))
  }

  @decide(wall, date)
}

// She follows the cuckoo that's nearest her jar, or makes for where she last saw one.
fn Mother.chase(edit self, last_seen: Vec2) {
  proved require @activity is :chasing(_)
  claim if @activity is :chasing(_) { has_noticed_within(@mind, 2) }
  claim puts_jar_first(self)

  place = @mind.worst_threat(layout.place_of(@pot)) else last_seen
  @activity = :chasing(place)
  if @body.fly_to(place, charge_speed) or @timer >= longest_chase_seconds { @begin(:returning) }
}

fn Mother.roam(edit self, flower: Vec2, date: Date) {
  if date.is_leaving_time() { return @body.leave() }
  @body.visit(flower, flight_speed * 0.5)
  if @timer >= 7 { @retire() }
}

// ## Deciding

// She's at her pot with nothing in her jaws, and picks what to do next.
fn Mother.decide(edit self, wall: Wall, date: Date) {
  proved require is_on_errand(self, wall) and wall.carriers[@id].load is none
  proved require @activity is not :fetching(_) | :chasing(_)
  claim is_on_errand(self, wall) and identical(@mind, old @mind)
  claim is_provoked(self, old self) and has_true_reason(self, old self, wall, date)

  @plan(wall.pots[@pot].without_visitors(), wall.supplies, date)
}

fn Mother.plan(edit self, pot: Pot, supplies: [Supply], date: Date) {
  if is_too_late_for(pot, date) {
    @retire()
  } else if pot.is_sealed() {
    @move_along()
  } else if date.is_night() {
    @begin(:sleeping)
  } else if not pot.is_built() {
    @fetch(supplies, :mud)
  } else if not pot.has_egg {
    @begin(:laying)
  } else {
    @follow(@choice(pot.food, supplies, date), supplies)
  }
}

// The less that she has done to a pot, the sooner she gives it up.
fn is_too_late_for(pot: Pot, date: Date) -> Bool {
  if not pot.is_started() { return date.is_too_late_to_start() }
  if not pot.is_built() { return date.is_closing_time() }
  if not pot.has_egg { return date.is_too_late_to_lay() }
  date.is_hatching_day()
}

fn Mother.choice(self, food: Food, supplies: [Supply], date: Date) -> Choice {
  jar_at = layout.place_of(@pot)
  distance = distance_to_nearest(supplies, :prey, jar_at)
  @mind.choose(Outlook {
    jar_at,
    food,
    trip_seconds: distance.map(
      far => u8((far * 2 / flight_speed + gathering_seconds).to_int_clamped(0, 255))
    ),
    is_closing_time: date.is_closing_time(),
  })
}

fn Mother.follow(edit self, choice: Choice, supplies: [Supply]) {
  proved require choice is not :chase(_) | :guard | :seal(:afraid)
    or @mind.since_sighting is not none

  @sealing = if choice is :seal(reason) { reason } else { none }
  match choice {
    :chase(_) | :guard => @begin(:guarding)
    :fetch | :wait => @fetch(supplies, :prey)
    :seal(_) => @fetch(supplies, :mud)
  }
}

fn Mother.fetch(edit self, supplies: [Supply], need: Need) {
  supply = choose_supply(supplies, need, layout.place_of(@pot), edit @rng)
  @begin(if supply is some(found) { :fetching(found) } else { :waiting(need) })
}

fn Mother.move_along(edit self) {
  if (@pot + 1) % layout.pots_per_ledge == 0 { return @retire() }
  @pot += 1
  @begin(:returning)
}

// With no more to build, she spends the rest of the summer among the flowers.
fn Mother.retire(edit self) {
  x = layout.ledge_of(@id).x + chance.between(edit @rng, -40, 40)
  @begin(:roaming(layout.flower_near(x)))
}
