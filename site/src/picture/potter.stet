// A potter wasp, seen from above. Her head points along the x axis, and her two sides are alike.
import shading { Rgb, Vec2, abs, sin, smoothstep, srgb, vec2 }
import ./shapes { Paint, ball, circle, ellipse, limb }

const jet = srgb(0x241c1a)
const yellow = srgb(0xffcc1c)

// `sun` is turned to match her. `mark` is the dab of paint on her back that tells who she is.
pub fn paint(edit paint: Paint, at: Vec2, sun: Vec2, mark: Rgb, clock: F32) {
  half = vec2(at.x, abs(at.y))
  paint_abdomen(edit paint, vec2(at.x, at.y + min(at.x + 1, 0) * sin(clock * 2.7) * 0.07), sun)

  thorax = at / vec2(1.0, 0.8)
  collar = smoothstep(0.62, 0.7, thorax.x + thorax.y * thorax.y * 0.2)
  paint.ink(
    ellipse(at, Vec2.zero(), vec2(1.0, 0.8)),
    ball(jet.mix(yellow, collar), thorax, sun, 0.3),
    0.06,
  )
  paint.fill(circle(at, vec2(-0.08, 0), 0.42), mark)

  elbow = vec2(2.25, 0.5)
  tip = vec2(2.9, 1.2 + sin(clock * 6 + at.y.sign()) * 0.25)
  paint.fill(
    min(limb(half, vec2(1.6, 0.15), elbow, 0.07, 0.07), limb(half, elbow, tip, 0.08, 0.1)),
    jet,
  )
  head = vec2(1.35, 0)
  face = jet.mix(yellow, smoothstep(1.55, 1.65, at.x))
  paint.ink(ellipse(at, head, vec2(0.5, 0.7)), ball(face, (at - head) * 1.4, sun, 0.2), 0.06)
  eye = vec2(1.42, 0.47)
  paint.fill(ellipse(half, eye, vec2(0.36, 0.27)), ball(srgb(0x4a3420), (half - eye) * 3, sun, 0.9))
}

// A thin stalk swells to a bell, and then to a banded pear.
fn paint_abdomen(edit paint: Paint, at: Vec2, sun: Vec2) {
  bell = jet.mix(yellow, smoothstep(-1.95, -2.02, at.x))
  stalk = limb(at, vec2(-0.9, 0), vec2(-2, 0), 0.13, 0.33)
  paint.ink(stalk, ball(bell, vec2(0, at.y * 2), sun, 0.2), 0.05)

  center = vec2(-3.15, 0)
  pear = min(ellipse(at, center, vec2(1.05, 0.9)), limb(at, center, vec2(-4.6, 0), 0.82, 0.08))
  bands = smoothstep(-0.25, 0.05, sin((at.x - at.y * at.y * 0.3) * 8.2 + 2.2))
  paint.ink(pear, ball(jet.mix(yellow, bands), (at - center) / vec2(1.6, 1), sun, 0.45), 0.08)
}
