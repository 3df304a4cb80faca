// How a wasp of either kind flies and lands. Each method moves it on by one tick.
import shading { Vec2, direction, mix, sin, smoothstep, vec2 }
import ../rules/calendar { tick_seconds }

// `facing` has a length of 1. `lift` runs from 0.0 on its feet to 1.0 in the air. `clock` is in
// seconds, and starts differently for each wasp so that they don't all weave together.
pub data Body {
  at: Vec2,
  velocity: Vec2 = Vec2.zero(),
  facing: Vec2 = vec2(0, -1),
  lift: F32 = 0,
  clock: F32 = 0,
}

// Returns true once it has arrived.
pub fn Body.fly_to(edit self, goal: Vec2, speed: F32) -> ignorable Bool {
  distance = (goal - @at).length()
  weave = (sin(@clock * 4.3) * 0.36 + sin(@clock * 1.9) * 0.2) * smoothstep(4, 18, distance)
  heading = (goal - @at).normalize_or_zero().rotate(direction(weave))
  @velocity = @velocity.mix(heading * min(speed, distance * 6 + 5), 10 * tick_seconds)
  @at += @velocity * tick_seconds
  @turn_to(@velocity, 14)
  @ease_lift(1)
  distance < 1
}

// Walks to a place that's close by, and turns to face along `facing`.
pub fn Body.settle(edit self, place: Vec2, facing: Vec2) {
  @velocity = Vec2.zero()
  @at = @at.mix(place, 9 * tick_seconds)
  @turn_to(facing, 9)
  @ease_lift(0)
}

// Flies to a place, and sits there.
pub fn Body.visit(edit self, place: Vec2, speed: F32) {
  if (place - @at).length() < 1 { @settle(place, @facing) } else { @fly_to(place, speed) }
}

// Flies up and away over the wall.
pub fn Body.leave(edit self) { @fly_to(@at + vec2(sin(@clock * 0.4) * 14, -20), 26) }

// Falls, bounces and rolls to a stop.
pub fn Body.tumble(edit self, floor: F32) {
  @velocity.y += 90 * tick_seconds
  @at += @velocity * tick_seconds
  if @at.y > floor {
    @at.y = floor
    @velocity = vec2(@velocity.x * 0.7, @velocity.y * -0.35)
  }

  @facing = @facing.rotate(direction(@velocity.length() * 0.2 * tick_seconds))
  @ease_lift(0)
}

fn Body.turn_to(edit self, facing: Vec2, rate: F32) {
  angle = @facing.cross(facing).atan2(@facing.dot(facing))
  @facing = @facing.rotate(direction(angle * rate * tick_seconds)).normalize_or_zero()
}

fn Body.ease_lift(edit self, lift: F32) {
  @lift = mix(@lift, lift, 12 * tick_seconds)
  @clock += tick_seconds
}

test "a wasp reaches any place in the garden, in about the time that a straight line takes" (
  x: u8,
  y: u8,
  clock: u8,
) {
  goal = vec2(F32(x), F32(y))
  var body = Body { at: vec2(80, 50), clock: F32(clock) }, seconds: F32 = 0
  limit = (goal - body.at).length() / 30 * 1.2 + 0.6
  while not body.fly_to(goal, 30) {
    seconds += tick_seconds
    expect seconds < limit
  }
}
