// Time is counted in ticks. A summer has five days of building, and then hatching day.

pub const ticks_per_second = 60
pub const tick_seconds: F32 = 1.0 / 60.0

pub const building_days = 5
pub const day_ticks = 66 * ticks_per_second
pub const night_ticks = 8 * ticks_per_second
pub const building_ticks = building_days * day_ticks
pub const summer_ticks = building_ticks + day_ticks

const winter_ticks = 7 * ticks_per_second

// As the last night nears, mothers stop starting pots, then stop laying, and then close up any jar
// that has enough in it.
const last_dusk = building_ticks - night_ticks
const last_start = last_dusk - 46 * ticks_per_second
const last_laying = last_dusk - 20 * ticks_per_second
const closing_time = last_dusk - 10 * ticks_per_second

// The viewer has until the fourth dusk to back a mother.
const last_backing = last_dusk - day_ticks

pub data Date { summer: Int = 1, tick: Int = 0 }

pub fn Date.next(self) -> Date {
  if @tick + 1 < summer_ticks {
    Date { ..self, tick: @tick + 1 }
  } else {
    Date { summer: @summer + 1 }
  }
}

// Days are numbered from 1.
pub fn Date.day(self) -> Int { @tick / day_ticks + 1 }

// Runs from 0.0 at sunrise to 1.0 at the next.
pub fn Date.time_of_day(self) -> F32 { F32(@tick % day_ticks) / F32(day_ticks) }

pub fn Date.is_night(self) -> Bool { @tick % day_ticks >= day_ticks - night_ticks }

pub fn Date.is_too_late_to_back(self) -> Bool { @tick >= last_backing }

pub fn Date.is_too_late_to_start(self) -> Bool { @tick >= last_start }

pub fn Date.is_too_late_to_lay(self) -> Bool { @tick >= last_laying }

pub fn Date.is_closing_time(self) -> Bool { @tick >= closing_time }

pub fn Date.is_hatching_day(self) -> Bool { @tick >= building_ticks }

// Everyone flies off on the last evening.
pub fn Date.is_leaving_time(self) -> Bool {
  @tick >= summer_ticks - night_ticks - 4 * ticks_per_second
}

// Winter goes by in a moment between two summers. This rises to 1.0 at its depth.
pub fn Date.winter(self) -> F32 {
  ticks_away = min(@tick, summer_ticks - @tick)
  max(1 - F32(ticks_away) / F32(winter_ticks / 2), 0)
}

fn at_second(second: Int) -> Date { Date { tick: second * ticks_per_second } }

expect not at_second(57).is_night() and at_second(58).is_night() and not at_second(66).is_night()
expect at_second(0).winter() == 1 and at_second(4).winter() == 0 and at_second(395).winter() > 0.5
expect at_second(65).day() == 1 and at_second(66).day() == 2
expect not at_second(329).is_hatching_day() and at_second(330).is_hatching_day()
expect Date { summer: 3, tick: summer_ticks - 1 }.next() == Date { summer: 4, tick: 0 }
