// What a mother knows about cuckoos, and what she decides to do. Cuckoos only reach her mind
// through her eyes, and her choices depend on nothing else about them.
import shading { Vec2 }
import ./calendar { ticks_per_second }
import ./layout { are_within }
import ./pot { Food, capacity }

// She breaks off her work to chase a cuckoo that's within `doorstep` of her pot, and then stands
// guard for `vigil` seconds. The less `nerve` she has, the sooner she gives up on a jar and seals
// it. `hex` is the color of the dab of paint that marks her.
pub table Temperament | label: Str | doorstep: F32 | vigil: Int | nerve: Int | hex: u32 {
  bold                | "Bold"     | 12            | 0          | 150        | 0xf0452f
  watchful            | "Watchful" | 30            | 3          | 70         | 0x3d9bff
  wary                | "Wary"     | 11            | 1          | 18         | 0xffffff
}

pub const half_stocked = capacity / 2

// A scare fades away over this many seconds.
pub const memory_seconds = 45

// She sees all around herself up to `near_sight`. Ahead of her she sees a still cuckoo up to
// `still_sight`, and up to `far_sight` if it moves or she's on guard.
pub const near_sight: F32 = 4
pub const still_sight: F32 = 7
pub const far_sight: F32 = 19

// The cosine of the angle from straight ahead to the edge of her view.
pub const view_cosine: F32 = 0.55

// A cuckoo, as it would look to anyone who could see it.
pub data Figure { at: Vec2, is_moving: Bool }

// `facing` has a length of 1.
pub data Eyes { at: Vec2, facing: Vec2, is_on_guard: Bool = false }

pub fn Eyes.can_see(self, figure: Figure) -> Bool {
  claim if result { are_within(@at, figure.at, far_sight) }
  claim if are_within(@at, figure.at, near_sight) { result }
  claim if result and not @is_facing(figure.at) { are_within(@at, figure.at, near_sight) }

  // She misses none that's in the bright part of her cone, and none that moves in the rest of it.
  claim if @is_facing(figure.at) and are_within(@at, figure.at, @still_range()) { result }
  claim if @is_facing(figure.at) and are_within(@at, figure.at, far_sight) {
    result or not figure.is_moving
  }

  range = if figure.is_moving { far_sight } else { @still_range() }
  are_within(@at, figure.at, near_sight)
    or (@is_facing(figure.at) and are_within(@at, figure.at, range))
}

// How far ahead she sees a cuckoo that keeps still.
pub fn Eyes.still_range(self) -> F32 {
  if @is_on_guard { far_sight } else { still_sight }
}

fn Eyes.is_facing(self, place: Vec2) -> Bool {
  (place - @at).normalize_or_zero().dot(@facing) >= view_cosine
}

// `since_sighting` is in ticks, and is none until she has seen a cuckoo.
pub type Mind {
  pub readonly temperament: Temperament,
  pub readonly in_view: List<Figure> = [],
  pub readonly since_sighting: Size? = none,
}
  claim @in_view.is_empty() or @since_sighting == 0

pub fn Mind.new(temperament: Temperament) -> Mind {
  claim result.since_sighting is none

  Mind { temperament }
}

// Call this once a tick. These claims give all of her new state, so a cuckoo that she can't see
// makes no difference to it.
pub fn Mind.look(edit self, eyes: Eyes, cuckoos: [Figure]) {
  claim identical(@in_view, cuckoos.filter(figure => eyes.can_see(figure)))
  claim if @in_view.is_empty() {
    if old @since_sighting is some(ticks) {
      @since_sighting == ticks + 1
    } else {
      @since_sighting is none
    }
  }

  claim @temperament == old @temperament

  @in_view = cuckoos.filter(figure => eyes.can_see(figure))
  if not @in_view.is_empty() {
    @since_sighting = 0
  } else if @since_sighting is some(ticks) {
    @since_sighting = ticks + 1
  }
}

// How many seconds it will take for her last scare to fade.
pub fn Mind.unease(self) -> Int {
  ticks = @since_sighting else return 0
  max(memory_seconds - ticks / ticks_per_second, 0)
}

// Where the cuckoo is that's nearest her jar, of those that she has in view.
pub fn Mind.worst_threat(self, jar_at: Vec2) -> Vec2? {
  claim (result is none) == @in_view.is_empty()
  claim if result is some(place) {
    @in_view.any(figure => identical(figure.at, place)) and every figure in @in_view {
      distance = (figure.at - jar_at).length()
      distance.is_nan() or are_within(place, jar_at, distance)
    }
  }

  @in_view.min_by(figure => (figure.at - jar_at).length())?.at
}

pub type Reason = full | afraid | no_prey | summer_ending
pub type Choice = chase(Vec2) | guard | fetch | wait | seal(Reason)

// What she knows of her open jar and the garden. `trip_seconds` is how long the nearest caterpillar
// would take to fetch, if there is one.
pub data Outlook { jar_at: Vec2, food: Food, trip_seconds: u8?, is_closing_time: Bool = false }

pub fn Mind.choose(self, outlook: Outlook) -> Choice {
  // She only chases a cuckoo that she can see, and only guards or takes fright if she's seen one
  // lately.
  claim if result is :chase(place) { @in_view.any(figure => identical(figure.at, place)) }
  claim if not @in_view.is_empty() { result is :chase(_) }
  claim if result is :guard | :seal(:afraid) {
    @since_sighting is some(ticks) and ticks < memory_seconds * ticks_per_second
  }

  // A mother who has seen nothing goes on fetching while there's room and prey, until the jar is
  // full, or at closing time half full.
  claim if @since_sighting is none and outlook.trip_seconds is not none {
    (result is :fetch) == (outlook.food < if outlook.is_closing_time { 3 } else { 6 })
  }

  // However frightened or late she is, she never shuts an egg in with less than half its food.
  claim if result is :seal(_) { outlook.food >= half_stocked }
  claim if outlook.is_closing_time and outlook.food >= 3 and @in_view.is_empty() {
    result is :seal(_)
  }

  is_viable = outlook.food >= half_stocked
  if @worst_threat(outlook.jar_at) is some(place) { return :chase(place) }
  if outlook.food == capacity { return :seal(:full) }
  if is_viable and outlook.is_closing_time { return :seal(:summer_ending) }
  if @is_keeping_vigil() { return :guard }

  trip = outlook.trip_seconds else return if is_viable { :seal(:no_prey) } else { :wait }
  if is_viable and @fears_leaving(trip, outlook.food) { :seal(:afraid) } else { :fetch }
}

// With too little in her jar, she carries on at closing time as she would earlier in the day.
pub proof fn closing_time_waits_for_three(mind: Mind, outlook: Outlook) {
  claim if outlook.food < 3 {
    identical(mind.choose(outlook), mind.choose(Outlook { ..outlook, is_closing_time: false }))
  }
}

pub fn Mind.is_keeping_vigil(self) -> Bool {
  @since_sighting is some(ticks) and ticks < @temperament.vigil * ticks_per_second
}

// The risk grows with her unease and the length of the trip. The emptier the jar, the more that
// another caterpillar is worth.
fn Mind.fears_leaving(self, trip_seconds: u8, food: Food) -> Bool {
  @unease() * Int(trip_seconds) > @temperament.nerve * (capacity - food + 1)
}
