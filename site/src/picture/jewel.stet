// A cuckoo wasp, seen from above. Her head points along the x axis, and her two sides are alike.
import shading { Rgb, Vec2, abs, noise, rgb, saturate, sin, smoothstep, srgb, vec2 }
import ./shapes { Paint, ball, circle, ellipse, limb }

const emerald = srgb(0x00c888)
const sapphire = srgb(0x1868ff)
const gold = srgb(0xffb030)
const dark = srgb(0x102830)

pub const gems: [Rgb; 3] = [srgb(0xf01858), srgb(0xa030ff), srgb(0xff30b0)]

// `gem` is the color of her abdomen, and `sun` is turned to match her.
pub fn paint(edit paint: Paint, at: Vec2, sun: Vec2, gem: Rgb, clock: F32) {
  (abdomen, abdomen_radii) = (vec2(-1.85, 0), vec2(1.3, 0.9))
  plates = 1 - smoothstep(0.85, 1, sin((at.x - at.y * at.y * 0.25) * 7.5)) * 0.5
  armor = metal(gem, gold, (at - abdomen) / abdomen_radii, sun, clock)
  paint.ink(ellipse(at, abdomen, abdomen_radii), armor * plates, 0.07)

  thorax = vec2(1.0, 0.78)
  paint.ink(
    ellipse(at, Vec2.zero(), thorax),
    metal(emerald, sapphire, at / thorax, sun, clock),
    0.07,
  )

  half = vec2(at.x, abs(at.y))
  (elbow, tip) = (vec2(2, 0.35), vec2(2.45, 0.95 + sin(clock * 17 + at.y.sign()) * 0.25))
  paint.fill(
    min(limb(half, vec2(1.4, 0.1), elbow, 0.07, 0.07), limb(half, elbow, tip, 0.07, 0.06)),
    dark,
  )
  head = vec2(1.2, 0)
  paint.ink(
    ellipse(at, head, vec2(0.48, 0.68)),
    metal(sapphire, emerald, (at - head) * 1.5, sun, clock),
    0.06,
  )
  eye = vec2(1.3, 0.48)
  paint.fill(circle(half, eye, 0.26), ball(dark, (half - eye) * 3.5, sun, 0.9))
}

// Rolled up, she shows nothing but armor.
pub fn paint_curled(edit paint: Paint, at: Vec2, sun: Vec2, gem: Rgb, clock: F32) {
  seam = at.x - at.y * at.y * 0.25
  color = if seam < 0 { gem } else { emerald }
  shine = metal(color, sapphire, at / 1.3, sun, clock)
  paint.ink(circle(at, Vec2.zero(), 1.3), shine * (0.3 + 0.7 * smoothstep(0, 0.12, abs(seam))))
}

// Her color shifts toward `sheen` where she curves away, and her pitted armor glitters.
fn metal(color: Rgb, sheen: Rgb, offset: Vec2, sun: Vec2, clock: F32) -> Rgb {
  shift = saturate(offset.length_squared() * 0.8 + offset.cross(sun) * 0.5 - 0.15)
  glitter = noise(offset * 6 + vec2(sin(clock * 1.3), clock * 0.7)).powi(7)
  ball(color.mix(sheen, shift), offset * 0.85, sun, 0.45) + rgb(1, 1, 0.9) * (glitter * 0.7)
}
