// Lumps of wet mud, and sprigs with caterpillars on them.
import shading {
  Quad, Rgb, Rgba, Vec2, abs, direction, noise, saturate, sin, smoothstep, srgb, vec2, white,
}
import ../rules/cargo { Cargo }
import ../rules/layout
import ../rules/supply { Supply, caterpillars_per_sprig }
import ./light { Light }
import ./shapes { Paint, ball, circle, ellipse, limb }

pub const caterpillar_green = srgb(0xb4e23c)

pub fn color_of(cargo: Cargo) -> Rgb {
  if cargo is :pellet(clay) { srgb(clay.hex) } else { caterpillar_green }
}

// A supply, in the form that the shader takes.
pub data DrawnSupply {
  at: Vec2,
  radius: F32,
  is_mud: Bool,
  color: Rgb,
  left: F32,
  is_flagged: Bool,
  opacity: F32 = 1,
}

// `preview` is what the viewer is about to put out, which is drawn faintly.
pub fn all(supplies: [Supply], preview: Supply?) -> List<DrawnSupply> {
  var shown = supplies.map(drawn)
  if preview is some(supply) { shown.push(DrawnSupply { ..drawn(supply), opacity: 0.4 }) }
  shown
}

fn drawn(supply: Supply) -> DrawnSupply {
  DrawnSupply {
    at: supply.at,
    radius: supply.radius(),
    is_mud: supply.cargo.is_mud(),
    color: color_of(supply.cargo),
    left: F32(supply.left),
    is_flagged: supply.is_flagged,
  }
}

pub fn DrawnSupply.quad(self) -> Quad {
  Quad.square(@at, if @is_mud { 6.5 } else { 8.5 })
}

pub fn DrawnSupply.color_at(self, at: Vec2, light: Light) -> Rgba {
  var paint = Paint { pixel: light.pixel }
  if @is_mud {
    @paint_lump(edit paint, at - @at, light)
  } else {
    @paint_sprig(edit paint, at - @at, light)
  }

  if @is_flagged { paint_flag(edit paint, at - @at) }
  paint.color * @opacity
}

// It stands near the middle, where no pot or nameplate hides it. Its white hem shows on any mud.
fn paint_flag(edit paint: Paint, offset: Vec2) {
  paint.fill(limb(offset, vec2(-1.2, -0.2), vec2(-1.2, -3.7), 0.14, 0.14), srgb(0x3a2617))
  pennant = max(-1.1 - offset.x, abs(offset.y + 2.6) * 0.93 + (offset.x - 2) * 0.36)
  paint.ink(pennant, white, 0.06)
  paint.fill(pennant + 0.22, srgb(0xe8182c))
}

// A wet heap lies in the middle of a splash. On the soil that's a puddle, and on the wall it drips.
fn DrawnSupply.paint_lump(self, edit paint: Paint, offset: Vec2, light: Light) {
  is_on_soil = @at.y > layout.ground
  radii = (if is_on_soil { vec2(1.3, 0.66) } else { vec2(1, 0.9) }) * @radius
  lobes = noise(offset.normalize_or_zero() * 2.6 + @at) - 0.5
  var splash = ellipse(offset, Vec2.zero(), radii) + lobes * @radius * 0.4
  for k in 0..4 {
    spatter = direction(F32(k) * 1.7 + @at.y) * radii * (1.2 + F32(k) * 0.04)
    splash = min(splash, circle(offset, spatter, 0.45 - F32(k) * 0.07))
  }

  if not is_on_soil {
    x = sin(@at.x * 5) * @radius * 0.4
    splash = min(splash, limb(offset, vec2(x, 0), vec2(x, @radius * 1.6), 0.12, 0.36))
  }

  paint.ink(splash, @color * (0.55 + noise(offset * 2.2) * 0.2))
  for k in 0..5 {
    center =
      direction(F32(k) * 2.4 + @at.x) * radii * (0.48 - F32(k) * 0.11) - vec2(0, F32(k) * 0.16)
    size = radii * 0.42 + vec2(0, 0.25)
    color = ball(@color, (offset - center) / size * 0.8, light.sun, 0.35)
    paint.fill(ellipse(offset, center, size) + noise(offset * 1.6) * 0.3 - 0.15, color)
  }
}

// Each leaf has a caterpillar on it until that's taken, and is then left with a bite in it.
fn DrawnSupply.paint_sprig(self, edit paint: Paint, offset: Vec2, light: Light) {
  paint.fill(
    ellipse(offset, vec2(0, 6.9), vec2(1.5, 0.5)) + noise(offset * 2) * 0.4 - 0.2,
    srgb(0x3a2818),
  )
  paint.ink(
    limb(offset + vec2(sin(offset.y * 0.45) * 0.6, 0), vec2(0, 6.8), Vec2.zero(), 0.34, 0.24),
    srgb(0x6b8030),
  )
  for k in 0..caterpillars_per_sprig {
    seed = F32(k) * 1.7 + @at.x
    angle =
      F32((k * 3) % caterpillars_per_sprig) * 0.71 - 4.05 + sin(light.time * 1.1 + seed) * 0.05
    along_leaf = offset.rotate(direction(-angle))
    if along_leaf.x < 0 or abs(along_leaf.y) > 2.2 { continue }

    is_taken = F32(k) >= @left
    paint_leaf(edit paint, along_leaf, @radius + sin(seed * 3) * 0.5, is_taken)
    if not is_taken {
      crawl = vec2(3.6 + sin(light.time * 0.5 + seed) * 0.3, 0)
      paint_caterpillar(edit paint, (along_leaf - crawl) * 1.05, light.time * 3 + seed)
    }
  }

  petals = offset.length() - 0.85 - abs(sin(offset.y.atan2(offset.x) * 2.5)) * 0.5
  paint.ink(petals, srgb(0xffd040).mix(srgb(0xf06020), smoothstep(0.2, 0.8, offset.length())), 0.07)
}

// The leaf grows from the origin along the x axis.
fn paint_leaf(edit paint: Paint, at: Vec2, length: F32, is_bitten: Bool) {
  blade = min(
    ellipse(at, vec2(length - 2.1, 0), vec2(2.1, 1.4)),
    limb(at, Vec2.zero(), vec2(3, 0), 0.16, 0.16),
  )
  bite = if is_bitten { -circle(at, vec2(length * 0.75, 1.1), 0.85) } else { -1 }
  vein = smoothstep(0.14, 0.04, abs(at.y)) + smoothstep(0.8, 1, sin((at.x - abs(at.y)) * 6)) * 0.4
  green = srgb(0x2a6a3c).mix(srgb(0x418848), smoothstep(-0.2, 0.2, at.y))
  paint.ink(max(blade, bite), green * (1 + vein * 0.5), 0.08)
}

// It's three units long, and lies along the x axis.
pub fn paint_caterpillar(edit paint: Paint, at: Vec2, wriggle: F32) {
  straightened = vec2(at.x, at.y - sin(at.x * 1.9 + wriggle) * 0.26)
  crease = abs(sin(at.x * 7))
  body = limb(straightened, vec2(-1.15, 0), vec2(1.15, 0), 0.32, 0.38) - crease * 0.07
  paint.ink(body, caterpillar_green * (0.75 + crease * 0.4 - straightened.y * 0.5), 0.07)
  paint.ink(circle(straightened, vec2(1.3, 0), 0.34), srgb(0xf0c850), 0.07)
}
