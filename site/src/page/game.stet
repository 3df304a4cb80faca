// The world that the page is showing.
import shading { Vec2 }
import widgets/toasts
import ../life/colony { Colony }
import ../rules/cargo { Cargo }
import ../rules/calendar { ticks_per_second }

// The viewer comes in on the third morning, so that there are already pots on the wall.
pub const opening_seconds = 143

pub table Speed | label: Str | rate: F64 {
  paused        | "Pause"    | 0.0
  normal        | "Play"     | 1.0
  fast          | "Hurry"    | 5.0
}

pub var colony = opening_scene()
pub var speed = Speed.normal

// Time that has passed on the page, but isn't yet a whole tick.
var spare_ticks = 0.25

pub fn opening_scene() -> Colony {
  var fresh = Colony.new(8)
  fresh.run_for(opening_seconds)
  fresh
}

pub fn advance(seconds: F64) {
  @spare_ticks += seconds * @speed.rate * F64(ticks_per_second)
  while @spare_ticks >= 1.0 {
    @colony.step()
    @spare_ticks -= 1.0
  }
}

pub fn set_speed(chosen: Speed) { @speed = chosen }

pub fn put_out(cargo: Cargo, near: Vec2) {
  if @colony.put_out(cargo, near) is none {
    toasts.show("The wall is crowded. Sweep something away first.")
  }
}

pub fn sweep(at: Vec2) { _ = @colony.sweep(at) }
