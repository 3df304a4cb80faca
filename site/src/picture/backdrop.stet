// Everything that's flat and far: the sky, the wall with its cap of tiles, and the soil.
import shading {
  Rgb, Vec2, abs, floor, fract, noise, rgb, saturate, sin, smoothstep, sqrt, srgb, vec2,
}
import ../rules/layout { eaves, ground }
import ./light { Light }
import ./shapes { cell_random, coverage, mottle }

const ridge = eaves - 5.5
const tile_width: F32 = 4.4

// `shade` is how much of the direct light is blocked here.
pub fn color_at(at: Vec2, light: Light, shade: F32) -> Rgb {
  below_tiles = at.y - tile_edge(at.x)
  below_soil = at.y - ground - noise(vec2(at.x * 0.3, 0)) * 1.2
  if below_soil > 1 { return soil(at) * light.falling_on(at, shade * 0.7) }
  if at.y < ridge - 1 { return sky(at, light) }

  overhang = smoothstep(0.5, -0.5, at.y - tile_edge(at.x + light.sun.x * 3) + light.sun.y * 3.4)
  var color = wall(at, light) * light.falling_on(at, max(shade, overhang))
  color *= 1 - 0.4 * smoothstep(2, 0, below_tiles)
  if below_tiles < 1 {
    capped =
      color.mix(tiles(at, light) * light.falling_on(at, 0), coverage(below_tiles, light.pixel))
    return capped.mix(sky(at, light), coverage(at.y - ridge, light.pixel))
  }

  color.mix(soil(at) * light.falling_on(at, shade * 0.7), coverage(-below_soil, light.pixel))
}

// How much of the sun is blocked by a tree that stands behind the viewer, out of sight.
pub fn tree_shade(at: Vec2, light: Light) -> F32 {
  place = at + light.sun * 14
  sway = vec2(sin(light.time * 0.7 + place.y * 0.08), sin(light.time * 0.5 + place.x * 0.06)) * 0.6
  leaves = mottle((place + sway).rotate(vec2(0.17, 0.1)))
  crown = smoothstep(95, 10, (place - vec2(-8, 4)).length())
    + smoothstep(50, 5, (place - vec2(176, 60)).length())
  smoothstep(0.06, -0.06, leaves - crown * 0.62) * 0.6
}

fn sky(at: Vec2, light: Light) -> Rgb {
  height = smoothstep(ridge + 4, ridge - 30, at.y)
  day = srgb(0xa9d6ee).mix(srgb(0x4a94d8), height)
  dusk = srgb(0xffc08a).mix(srgb(0x8f7fc0), height)
  cloud = smoothstep(0.52, 0.72, mottle(vec2(at.x * 0.035 + light.time * 0.012, at.y * 0.13)))
  lit = day.mix(dusk, light.warmth).mix(rgb(1, 0.95, 0.9), cloud * 0.8)

  cell = (at / 3).map(floor)
  star_at = (cell + vec2(cell_random(cell), cell_random(cell * 3)) * 0.8 + vec2(0.1, 0.1)) * 3
  star = smoothstep(0.22, 0, (at - star_at).length()) * cell_random(cell * 7).powi(3)
  lit.mix(srgb(0x141c44) + rgb(2, 2, 2) * star, light.night)
}

// From 0.0 in the gutter between two tiles to 1.0 on a tile's back.
fn tile_arch(x: F32) -> F32 { sqrt(saturate(1 - (fract(x / tile_width) * 2 - 1).powi(2))) }

fn tile_edge(x: F32) -> F32 { eaves - 1 + tile_arch(x) * 1.3 }

fn tiles(at: Vec2, light: Light) -> Rgb {
  arch = tile_arch(at.x)
  course = (at.y - tile_edge(at.x)) / 3.2
  tone = cell_random(vec2(floor(at.x / tile_width), floor(course)))
  clay = srgb(0xb9532f).mix(srgb(0xdf8a55), tone)
  lichen = smoothstep(0.6, 0.72, mottle(at * 0.6))
  sunny_side = (fract(at.x / tile_width) * 2 - 1) * light.sun.x
  overlap = 0.5 + 0.5 * smoothstep(0, 0.3, fract(course))
  clay.mix(srgb(0xc9bd84), lichen * 0.6) * ((0.2 + arch * 0.8 + sunny_side * arch * 0.4) * overlap)
}

// The plaster has fallen off the bricks wherever this is above zero, which is mostly low down and
// toward the sides.
fn wear(at: Vec2) -> F32 {
  exposure = smoothstep(66, 86, at.y) * 0.3 + smoothstep(54, 80, abs(at.x - 80)) * 0.36
  mottle(at * vec2(0.05, 0.075) + vec2(3.3, 7.1)) + noise(at * 0.9) * 0.02 + exposure - 0.92
}

fn wall(at: Vec2, light: Light) -> Rgb {
  worn = wear(at)
  if worn < -0.05 { return plaster(at, light) }

  // The plaster's broken edge is pale, and throws a shadow on the bricks.
  edge = plaster(at, light).mix(srgb(0xf8ead0), smoothstep(-0.016, -0.008, worn) * 0.8)
  recess = 0.5 + 0.5 * smoothstep(-0.008, 0.012, wear(at + light.sun * 0.8))
  edge.mix(bricks(at, light) * recess, coverage(-worn * 30, light.pixel))
}

fn plaster(at: Vec2, light: Light) -> Rgb {
  wash = mottle(at * 0.045 + vec2(9, 2))
  streaks = noise(at * vec2(0.5, 0.03)) * smoothstep(eaves + 26, eaves, at.y)
  damp = smoothstep(ground - 16, ground + 2, at.y + wash * 8)
  lime = srgb(0xeed6ae).mix(srgb(0xe2b488), smoothstep(0.3, 0.75, wash))
  stained = lime.mix(srgb(0xb98a62), streaks * 0.3).mix(srgb(0xa8946a), damp * 0.5)

  relief = mottle(at * 0.45) - mottle((at + light.sun * 0.4) * 0.45)
  grain = (noise(at.rotate(vec2(4.1, 2.3))) - 0.5) * smoothstep(0.3, 0.05, light.pixel)
  seam = abs(mottle(at * 0.06 + vec2(40, 0)) + noise(at * 1.1) * 0.012 - 0.5)
  crack = smoothstep(0.004, 0, seam) * smoothstep(0.55, 0.75, noise(at * 0.05 + vec2(0, 21)))
  stained * ((1 + relief * 0.3 + grain * 0.09) * (1 - crack * 0.45))
}

fn bricks(at: Vec2, light: Light) -> Rgb {
  size = vec2(9.5, 3.6)
  row = floor(at.y / size.y)
  place = vec2(at.x / size.x + row * 0.5, at.y / size.y)
  offset = (place.map(fract) - vec2(0.5, 0.5)) * size
  outside =
    shapes.rounded_box(offset, size / 2 - vec2(0.3, 0.3), 0.5) + noise(at * 1.5) * 0.25 - 0.12
  brick = srgb(0xb85f3c).mix(srgb(0xdb9460), cell_random(place.map(floor)))
  bevel = smoothstep(-0.5, 0, outside) * (offset / size).normalize_or_zero().dot(light.sun)
  srgb(0xc9b08e)
    .mix(brick * (0.8 + mottle(at * 1.2) * 0.4 + bevel * 0.3), coverage(outside, light.pixel))
}

fn soil(at: Vec2) -> Rgb {
  clods = mottle(at * vec2(0.5, 1.1))
  earth = srgb(0x6f4c32).mix(srgb(0xa67c52), clods)
  moss = smoothstep(
    0.42,
    0.6,
    mottle(at * vec2(0.06, 0.16)) + smoothstep(ground + 3, ground + 12, at.y) * 0.8 - 0.35,
  )
  lawn = srgb(0x4d6b2c).mix(srgb(0x7f9a3e), mottle(at * vec2(1.6, 0.5)))
  earth.mix(lawn, moss) * (0.55 + 0.45 * smoothstep(ground, ground + 4, at.y))
}
