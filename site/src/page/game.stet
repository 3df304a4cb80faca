// The world that the page is showing.
import ../life/colony { Colony }
import ../rules/calendar { ticks_per_second }

// The viewer comes in on the second morning, so that there are already pots on the wall.
pub const opening_seconds = 76

pub var colony = opening_scene()

// Time that has passed on the page, but isn't yet a whole tick.
var spare_ticks = 0.25

pub fn opening_scene() -> Colony {
  var fresh = Colony.new(1)
  fresh.run_for(opening_seconds)
  fresh
}

pub fn advance(seconds: F64) {
  @spare_ticks += seconds * F64(ticks_per_second)
  while @spare_ticks >= 1.0 {
    @colony.step()
    @spare_ticks -= 1.0
  }
}
