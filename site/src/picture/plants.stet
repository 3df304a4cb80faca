// The greenery that's only scenery: a wisteria over the wall, and flowers and grass at its foot.
import shading {
  Quad, Rgb, Rgba, Vec2, abs, direction, random, saturate, sin, smoothstep, srgb, vec2,
}
import ../rules/layout
import ./light { Light }
import ./shapes { Paint, ball, circle, ellipse, limb }

pub type Part = stem | blade | leaf | flower | floret

// One piece of a plant, which grows from `root` to `tip`. The breeze moves the whole piece by up to
// `give`, and its tip by up to `bend` more.
pub data Growth {
  part: Part,
  root: Vec2,
  tip: Vec2,
  width: F32,
  color: Rgb,
  give: F32 = 0,
  bend: F32 = 0,
}

const petal_colors: [Rgb; 4] = [srgb(0xfffaf0), srgb(0x8fa8f0), srgb(0xf4a0b8), srgb(0xfffaf0)]

// They're in order from the back to the front.
pub fn all() -> List<Growth> {
  var growths = List<Growth>()
  for k in 0..11 {
    add_vine(edit growths, k, 27 - F32(k) * 5.6, 7 + min(F32(k), 5) * 6.5)
  }

  for k in 0..10 {
    add_vine(edit growths, k + 20, 137 + F32(k) * 5.6, 5 + min(F32(k), 5) * 4)
  }

  for k in 0..layout.flower_count { add_flower(edit growths, k) }
  for k in 0..110 { add_tuft(edit growths, k, layout.ground + 1.6, 4.2) }
  for k in 200..310 {
    add_tuft(edit growths, k, layout.ground + 12 + F32(k % 3) * 3.5, 5.5)
  }

  growths
}

fn green(seed: Int) -> Rgb { srgb(0x4a7a2e).mix(srgb(0x9cb848), random(seed)) }

// A strand hangs from the tiles, with leaves on both sides and a bunch of flowers at its end.
fn add_vine(edit growths: List<Growth>, seed: Int, x: F32, length: F32) {
  joints = (length * (0.55 + random(seed) * 0.6) / 1.7).to_int_clamped(2, 40)
  var at = vec2(x, layout.eaves - 5.5)
  for k in 0..joints {
    (next, give) = (at + vec2(sin(F32(k) * 0.5 + x) * 0.7, 1.7), F32(k) * 0.04)
    growths.push(Growth {
      part: :stem,
      root: at,
      tip: next,
      width: 0.14,
      color: srgb(0x5a4628),
      give,
    })

    for side in 0..2 {
      whim = random(seed * 200 + k * 2 + side)
      tip = at + direction(1.57 + (F32(side) * 2 - 1) * (0.6 + whim)) * (3 + whim * 1.4)
      color = green(seed * 977 + k * 2 + side)
      growths.push(Growth { part: :leaf, root: at, tip, width: 0.95, color, give, bend: 0.3 })
    }

    at = next
  }

  add_raceme(edit growths, seed, at, F32(joints) * 0.04)
}

fn add_raceme(edit growths: List<Growth>, seed: Int, top: Vec2, give: F32) {
  for k in reverse 0..26 {
    down = F32(k) / 26
    root = top + vec2(sin(F32(k) * 2.4) * (1 - down) * 1.9, down * 9 - 1)
    color = srgb(0xcdb8f4).mix(srgb(0x7a58c8), down * 0.6 + random(seed * 31 + k) * 0.4)
    tip = root + vec2(0, 0.1)
    growths.push(Growth {
      part: :floret,
      root,
      tip,
      width: 0.85 - down * 0.4,
      color,
      give: give + down * 0.3,
    })
  }
}

fn add_flower(edit growths: List<Growth>, k: Int) {
  head = layout.flower(k)
  root = vec2(head.x + random(k) * 3 - 1.5, layout.ground + 1.5)
  growths.push(Growth {
    part: :stem,
    root,
    tip: head,
    width: 0.14,
    color: green(k) * 0.7,
    bend: 0.25,
  })

  for side in 0..2 {
    joint = root.mix(head, 0.2 + F32(side) * 0.2)
    tip = joint + vec2(F32(side) * 5 - 2.5, -1.7)
    growths.push(Growth {
      part: :leaf,
      root: joint,
      tip,
      width: 0.55,
      color: green(k + side),
      bend: 0.2,
    })
  }

  color = petal_colors[k.floor_mod(4)]
  growths.push(Growth {
    part: :flower,
    root: head,
    tip: head + direction(F32(k)) * 0.1,
    width: 1.9,
    color,
    give: 0.25,
  })
}

fn add_tuft(edit growths: List<Growth>, seed: Int, y: F32, height: F32) {
  x = random(seed * 7) * (layout.width + 80) - 40
  for k in 0..6 {
    whim = random(seed * 13 + k)
    root = vec2(x + F32(k) * 0.3, y)
    tip = root + direction(F32(k) * 0.2 - 2.07) * (height * (0.45 + whim * 0.6))
    growths.push(Growth {
      part: :blade,
      root,
      tip,
      width: 0.3,
      color: green(seed * 3 + k),
      bend: 0.45,
    })
  }
}

// Where its two ends are at this moment.
fn Growth.ends(self, light: Light) -> (Vec2, Vec2) {
  gust =
    vec2(sin(light.time * 1.1 + @root.x * 0.07) + sin(light.time * 2.3 + @root.x * 0.2) * 0.3, 0)
  (@root + gust * @give, @tip + gust * (@give + @bend))
}

pub fn Growth.quad(self, light: Light) -> Quad {
  (root, tip) = @ends(light)
  Quad.stroke(root, tip, @width + light.pixel)
}

pub fn Growth.color_at(self, place: Vec2, light: Light) -> Rgba {
  (root, tip) = @ends(light)
  (length, forward) = ((tip - root).length(), (tip - root).normalize_or_zero())
  at = (place - root).rotate(vec2(forward.x, -forward.y))
  along = saturate(at.x / length)
  var paint = Paint { pixel: light.pixel }
  match @part {
    :stem => paint.fill(limb(place, root, tip, @width, @width), @color)
    :blade => paint.fill(limb(place, root, tip, @width, 0.02), @color * (0.45 + along * 0.75))
    :leaf => {
      outline = max(abs(at.y) - sin(along * 3.14) * @width, abs(at.x - length / 2) - length / 2)
      paint.ink(outline, @color * (0.7 + smoothstep(-0.1, 0.1, at.y) * 0.25 + along * 0.2), 0.04)
    }
    :flower => {
      petal = abs(sin(at.y.atan2(at.x) * 4.5))
      color = @color * (0.55 + petal * 0.25 + at.length() * 0.12)
      paint.ink(at.length() - @width * (0.62 + petal * 0.36), color, 0.04)
      paint.fill(
        circle(at, Vec2.zero(), 0.55),
        ball(srgb(0xf4b020), (place - root) * 1.6, light.sun, 0),
      )
    }
    :floret => paint.fill(
      circle(place, root, @width),
      ball(@color, (place - root) / @width * 0.7, light.sun, 0),
    )
  }

  paint.color
}
