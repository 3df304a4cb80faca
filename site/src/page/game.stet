// The world that the page is showing.
import shading { Vec2 }
import widgets/toasts
import ../life/colony { Colony }
import ../life/contest { Contest, Ending }
import ../rules/cargo { Cargo }
import ../rules/layout { MotherId }
import ./rosettes
import ./words
import ../life/news { Event }
import ../life/subject { Subject }
import ../picture/sparks { Burst }
import ../rules/calendar { ticks_per_second }

// The viewer comes in on the third morning, so that there are already pots on the wall.
pub const opening_seconds = 143

pub table Speed | label: Str | rate: F64 {
  paused        | "Pause"    | 0.0
  normal        | "Play"     | 1.0
  fast          | "Hurry"    | 5.0
}

pub var contest = Contest.new(opening_scene())
pub live colony = @contest.colony
pub live has_tap_to_undo = @colony.wall.last_tap is not none
pub var speed = Speed.normal
pub var selected: Subject? = none
pub var headline: Text? = none
pub var shown_ending: Ending? = none
pub var bursts: List<Burst> = []

// Time that has passed on the page, but isn't yet a whole tick.
var spare_ticks = 0.25

pub fn opening_scene() -> Colony {
  var fresh = Colony.new(8)
  fresh.run_for(opening_seconds)
  fresh
}

// Bursts play out in the viewer's time, however fast the world is going.
pub fn advance(seconds: F64) {
  for edit burst in @bursts { burst.age += F32(seconds) }
  @bursts.retain(burst => burst.age < sparks.burst_seconds)

  @spare_ticks += seconds * @speed.rate * F64(ticks_per_second)
  while @spare_ticks >= 1.0 {
    for event in @contest.step() { announce(event) }
    @spare_ticks -= 1.0
  }
}

fn announce(event: Event) {
  if sparks.burst_for(event) is some(burst) { @bursts.push(burst) }
  if words.headline(@colony, event) is some(text) { @headline = text }
  if event == :all_hatched {
    if @contest.winning_ledge() is some(ledge) { rosettes.award(ledge, @contest) }
    offer_results()
  }

  // Last summer's wasps and pots have gone.
  if event == :new_summer { @selected = none }
}

action offer_results() {
  restart if running

  if await toasts.show_with_button(
    "All of the pots have hatched.",
    "See who judged well",
    duration: 20s,
  ) {
    @shown_ending = @contest.last_ending()
  }
}

// The table keeps this report, even if another summer ends while it's open.
pub fn show_results() {
  offer_results.stop()
  @shown_ending = @contest.last_ending()
}

pub fn hide_results() { @shown_ending = none }

pub fn select(subject: Subject?) { @selected = subject }

pub fn set_speed(chosen: Speed) { @speed = chosen }

pub fn back(mother: MotherId) { @contest.back(mother) }

pub fn put_out(cargo: Cargo, near: Vec2) {
  supply = @contest.put_out(cargo, near) catch refusal {
    return toasts.show(words.refusal(refusal, cargo))
  }

  @bursts.push(sparks.splash(supply.at, cargo))
}

pub fn sweep(at: Vec2) {
  supply = @contest.sweep(at) else return
  @bursts.push(sparks.splash(supply.at, supply.cargo))
}

pub fn undo() {
  supply = @contest.undo() catch refusal {
    // The button is disabled while there's no tap, and Z says nothing.
    if refusal != :no_tap { toasts.show("That can't be undone now.") }
    return
  }

  @bursts.push(sparks.splash(supply.at, supply.cargo))
}
