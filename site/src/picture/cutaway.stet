// The inside of a pot, seen through a window in its side.
import shading { Rgb, Vec2, direction, smoothstep, srgb, vec2 }
import ../rules/pot { capacity }
import ./light { Light }
import ./shapes { Paint, ball, ellipse, limb }
import ./supplies { paint_caterpillar }

const window = vec2(2.65, 2.3)

pub data Contents { has_egg: Bool, food: F32, cuckoo_eggs: F32 }

// `offset` is from the middle of the pot's belly.
pub fn Contents.paint(self, edit paint: Paint, offset: Vec2, light: Light) {
  edge = ellipse(offset, vec2(0, -0.05), window)
  if edge > 0.5 { return }
  paint.fill(edge, srgb(0x24120a).mix(srgb(0x5a3420), smoothstep(-1.2, 0, edge)))

  for k in 0..capacity {
    if F32(k) >= @food { break }
    side = F32(k % 2) * 2 - 1
    center = vec2(side * (1.0 + F32(k / 2) * 0.12), 1.5 - F32(k / 2) * 0.72)
    paint_caterpillar(
      edit paint,
      (offset - center).rotate(direction(side * 0.25)) * 1.6,
      F32(k) * 2,
    )
  }

  // The mother hangs her egg from the roof by a thread, and a cuckoo tucks hers in at the side.
  if @has_egg {
    paint.fill(limb(offset, vec2(0, -2.3), vec2(0, -1.6), 0.04, 0.04), srgb(0xd8ccb0))
    paint_egg(edit paint, offset - vec2(0, -1.15), srgb(0xfff6dc), light)
  }

  for k in 0..3 {
    if F32(k) >= @cuckoo_eggs { break }
    center = vec2(1.15 - F32(k % 2) * 2.3 + F32(k / 2) * 0.7, -1.1 + F32(k / 2) * 0.3)
    paint_egg(edit paint, offset - center, srgb(0xff30c0), light)
  }
}

fn paint_egg(edit paint: Paint, offset: Vec2, color: Rgb, light: Light) {
  radii = vec2(0.42, 0.62)
  paint.fill(
    ellipse(offset, Vec2.zero(), radii),
    ball(color * 1.2, offset / radii * 0.7, light.sun, 0.4),
  )
}
