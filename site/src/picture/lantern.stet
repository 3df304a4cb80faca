// An iron lantern, which lights the wall at night.
import shading { Quad, Rgba, Vec2, abs, rgb, smoothstep, srgb, vec2 }
import ./light { Light }
import ./shapes { Paint, circle, limb, rounded_box }

const iron = srgb(0x34302e)

pub data Lantern { at: Vec2 }

pub fn Lantern.quad(self) -> Quad { Quad.rectangle(@at - vec2(0, 2), vec2(10, 16), 0) }

pub fn Lantern.color_at(self, place: Vec2, light: Light) -> Rgba {
  at = place - @at
  var paint = Paint { pixel: light.pixel }
  paint.fill(circle(at, vec2(0, -8), 0.8), iron)
  paint.fill(limb(at, vec2(0, -8), vec2(0, -5), 0.16, 0.16), iron)
  paint.fill(abs(circle(at, vec2(0, -5.4), 0.7)) - 0.14, iron)

  taper = 2.15 - at.y * 0.16
  flame = smoothstep(2.6, 0.2, (at * vec2(1.3, 0.8)).length()) * light.night
  glass = srgb(0xb4c4c0).mix(srgb(0xf8f0d8), smoothstep(1, -2, at.x + at.y * 0.5))
  paint.fill(rounded_box(at, vec2(taper, 3), 0.2), iron)
  paint.fill(rounded_box(at, vec2(taper - 0.35, 2.5), 0.1), glass + rgb(3, 2.4, 1.6) * flame)
  paint.fill(rounded_box(vec2(abs(at.x) - taper * 0.42, at.y), vec2(0.09, 2.6), 0), iron)
  paint.fill(
    rounded_box(at - vec2(0, -3.7), vec2(2.1 + (at.y + 3.7) * 1.3, 1), 0.2),
    iron * (1.4 - at.x * 0.25),
  )
  paint.fill(circle(at, vec2(0, 3.3), 0.5), iron)
  paint.color
}
