// Marks that show what the wasps know: whom a cuckoo is timing, and what a mother can see or has
// seen.
import math { tau }
import shading { Quad, Rgb, Rgba, Vec2, abs, fract, smoothstep, srgb, vec2, white }
import ../life/colony { Colony }
import ../life/cuckoo { Cuckoo, Stakeout }
import ../life/mother { Mother }
import ../life/subject { Subject }
import ../rules/calendar { ticks_per_second }
import ../rules/layout
import ../rules/mind { far_sight, view_cosine }
import ../rules/pot { coil_count }
import ./light { Light }
import ./shapes { Paint, circle, limb }

const studying = srgb(0x00a0a8)
const scheming = srgb(0xe0108c)
const alarm_red = srgb(0xe02818)
const view_yellow = srgb(0xfffcd8)

// A stopwatch's dial goes round once in this many seconds.
const dial_seconds: F32 = 6
const dial_radius: F32 = 4.3

pub type Kind = gaze | dial | view | alarm | ring

// A gaze or a view goes from `at` toward `to`. On a dial, `amount` is how far the hand has gone and
// `notch` is where she expects it to stop. On an alarm, `amount` is its size, and on a view it's
// how far the bright part reaches.
pub data Sign {
  kind: Kind,
  at: Vec2,
  to: Vec2 = Vec2.zero(),
  color: Rgb = white,
  amount: F32 = 0,
  notch: F32 = -1,
}

pub fn all(colony: Colony, selected: Subject?) -> List<Sign> {
  var signs = List<Sign>()
  for mother in colony.mothers {
    if mother.activity == :guarding or selected == :mother(mother.id) {
      signs.push(view_of(mother))
    }

    if alarm_of(mother) is some(sign) { signs.push(sign) }
  }

  for thief in colony.cuckoos {
    if thief.activity is :watching(stakeout) { signs.extend(stakeout_signs(thief, stakeout)) }
  }

  if selected is some(subject) { signs.push(Sign { kind: :ring, at: subject.place(colony) }) }
  signs
}

fn view_of(mother: Mother) -> Sign {
  eyes = mother.eyes()
  Sign { kind: :view, at: eyes.at, to: eyes.at + eyes.facing, amount: eyes.still_range() }
}

fn alarm_of(mother: Mother) -> Sign? {
  seconds = F32(try mother.mind.since_sighting) / F32(ticks_per_second)
  if seconds > 1.4 or mother.activity is :roaming(_) { return none }
  Sign { kind: :alarm, at: mother.body.at + vec2(3, -4.5), amount: smoothstep(1.4, 1.1, seconds) }
}

// Her signs change color once she knows the routine.
fn stakeout_signs(thief: Cuckoo, stakeout: Stakeout) -> [Sign; 2] {
  routine = thief.routines[layout.owner_of(stakeout.pot)]
  (color, notch) = if routine.is_known() {
    (scheming, routine.usual / dial_seconds)
  } else {
    (studying, F32(-1))
  }

  amount: F32 = if stakeout.stopwatch is :running(seconds) { seconds / dial_seconds } else { 0 }
  [
    Sign { kind: :gaze, at: thief.body.at, to: layout.rim_of(stakeout.pot, coil_count), color },
    Sign { kind: :dial, at: thief.body.at, color, amount, notch: min(notch, 1) },
  ]
}

pub fn Sign.quad(self) -> Quad {
  match @kind {
    :gaze => Quad.stroke(@at, @to, 1)
    :view => Quad.square(@at, far_sight + 1)
    :dial | :alarm | :ring => Quad.square(@at, dial_radius + 1.2)
  }
}

pub fn Sign.color_at(self, place: Vec2, light: Light) -> Rgba {
  var paint = Paint { pixel: light.pixel }
  offset = place - @at
  match @kind {
    :gaze => @paint_gaze(edit paint, offset, light)
    :dial => @paint_dial(edit paint, offset)
    :view => @paint_view(edit paint, offset, light)
    :ring => paint.ink(abs(offset.length() - 5.1) - 0.22, white, 0.07)
    :alarm => paint_alarm(edit paint, offset / max(@amount, 0.01))
  }

  paint.color
}

// Dots run from the cuckoo to the pot.
fn Sign.paint_gaze(self, edit paint: Paint, offset: Vec2, light: Light) {
  forward = (@to - @at).normalize_or_zero()
  along = offset.dot(forward)
  dot = vec2((fract(along / 1.3 - light.time * 1.5) - 0.5) * 1.3, offset.cross(forward))
  ends = smoothstep(dial_radius, dial_radius + 1, along)
    * smoothstep(1, 2.5, (@to - @at).length() - along)
  paint.fill(dot.length() - 0.27, @color, ends * 0.9)
}

fn Sign.paint_dial(self, edit paint: Paint, offset: Vec2) {
  ring = abs(offset.length() - dial_radius)
  turn = fract(offset.x.atan2(-offset.y) / tau)
  paint.fill(ring - 0.1, @color, 0.8)
  paint.fill(max(ring - 0.3, (turn - @amount) * tau * dial_radius), @color)
  if @notch >= 0 {
    notch = circle(offset, shading.direction((@notch - 0.25) * tau) * dial_radius, 0.62)
    paint.fill(notch, @color)
    paint.fill(notch + 0.25, white)
  }
}

// It's bright as far as she sees a still cuckoo, and faint as far as she sees one that moves.
fn Sign.paint_view(self, edit paint: Paint, offset: Vec2, light: Light) {
  distance = offset.length()
  aside = (view_cosine * distance - offset.dot(@to - @at)) * 1.2
  (faint, bright) = (max(aside, distance - far_sight), max(aside, distance - @amount))
  strength = smoothstep(1, 2.5, distance) * (1 - light.night * 0.7)
  paint.fill(faint, view_yellow, strength * 0.16)
  paint.fill(abs(faint + 0.1) - 0.1, white, strength * 0.35)
  paint.fill(bright, view_yellow, strength * 0.45)
  paint.fill(abs(bright + 0.1) - 0.1, white, strength * 0.9)
}

fn paint_alarm(edit paint: Paint, offset: Vec2) {
  bubble = min(circle(offset, Vec2.zero(), 1.6), limb(offset, Vec2.zero(), vec2(-1.5, 2), 1, 0.1))
  paint.fill(bubble - 0.2, white)
  paint.fill(bubble, alarm_red)
  paint.fill(
    min(limb(offset, vec2(0, -0.8), vec2(0, 0.15), 0.3, 0.18), circle(offset, vec2(0, 0.85), 0.26)),
    white,
  )
}
