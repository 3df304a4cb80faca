// The slabs of stone that the pots stand on.
import shading { Quad, Rgba, Vec2, abs, noise, smoothstep, srgb, vec2 }
import ../rules/layout { ledge_reach }
import ./light { Light }
import ./shapes { Paint, mottle, rounded_box }

// `top` is the middle of the slab's upper face.
pub data Ledge { top: Vec2 }

pub fn all() -> List<Ledge> {
  List.filled_by(layout.mother_count, mother => Ledge { top: layout.ledge_of(mother) })
}

pub fn Ledge.quad(self) -> Quad {
  Quad.rectangle(@top + vec2(0, 1.8), vec2(ledge_reach * 2 + 2, 7), 0)
}

pub fn Ledge.color_at(self, at: Vec2, light: Light) -> Rgba {
  offset = at - @top
  stone = srgb(0x9b917f).mix(srgb(0xd2c6ac), mottle(at * vec2(0.25, 0.9)))
  chips = noise(at * 0.8) * 0.4 - 0.2
  var paint = Paint { pixel: light.pixel }

  bracket = vec2(abs(offset.x) - ledge_reach + 6, offset.y - 2.4)
  paint.ink(rounded_box(bracket, vec2(1.9 - bracket.y * 0.3, 1.9), 0.9) + chips, stone * 0.45)

  face = 1.25 - smoothstep(0.2, 0.45, offset.y) * 0.45 - smoothstep(1, 2.2, offset.y) * 0.2
  lichen = smoothstep(0.66, 0.72, mottle(at * 0.7 + vec2(5, 0)))
  slab = rounded_box(offset - vec2(0, 0.7), vec2(ledge_reach, 1.3), 0.7)
  paint.ink(
    slab + chips * smoothstep(0, 1, offset.y),
    stone.mix(srgb(0xb9b45a), lichen * 0.7) * face,
  )
  paint.color
}
