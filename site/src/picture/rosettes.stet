// The rosette on a ledge that the viewer has won from.
import shading { Quad, Rgba, Vec2, abs, sin, srgb, vec2 }
import ../rules/layout { MotherId }
import ./light { Light }
import ./shapes { Paint, ball, circle, limb }

const ribbon = srgb(0x2f55e0)

pub data Rosette { at: Vec2 }

// It's pinned to the left end, clear of the pots and their beads.
pub fn on_ledge(mother: MotherId) -> Rosette {
  Rosette { at: layout.ledge_of(mother) + vec2(-layout.ledge_reach - 0.5, 0.6) }
}

pub fn Rosette.quad(self) -> Quad { Quad.square(@at, 5.5) }

pub fn Rosette.color_at(self, at: Vec2, light: Light) -> Rgba {
  offset = at - @at
  var paint = Paint { pixel: light.pixel }

  // Its two tails mirror each other, and each ends in a notch.
  mirrored = vec2(abs(offset.x), offset.y)
  tail = limb(mirrored, vec2(0.3, 0), vec2(1.4, 4.4), 0.6, 0.75)
  paint.ink(max(tail, -circle(mirrored, vec2(1.55, 5), 0.7)), ribbon * 0.7)

  pleat = abs(sin(offset.y.atan2(offset.x) * 7))
  paint.ink(offset.length() - 2.1 - pleat * 0.3, ribbon * (0.75 + pleat * 0.4))
  paint.ink(offset.length() - 1.1, ball(srgb(0xffc828), offset * 0.5, light.sun, 0.4))
  paint.color
}
