// The pots. Each band of color is one pellet, and each green bead on the ledge is one caterpillar.
import shading {
  Quad, Rgb, Rgba, Vec2, abs, black, noise, saturate, sin, smoothstep, sqrt, srgb, vec2,
}
import ../life/colony { Colony }
import ../rules/layout { PotId, coil_height, pot_base, pot_radius }
import ../rules/pot { capacity, coil_count }
import ./cutaway { Contents }
import ./light { Light }
import ./shapes { Paint, ball, circle, ellipse, limb }
import ./supplies { caterpillar_green }

const belly = vec2(pot_radius, 3.05)
const hollow = srgb(0x2a160e)

pub type Look = whole | cut_away | hatched | failed

// `built` counts coils, and has a fraction while one is being spread. `lid` grows from 0.0 to 1.0
// in the same way.
pub data Jar {
  at: Vec2,
  look: Look,
  coils: [Rgb; coil_count] = [black; coil_count],
  built: F32,
  lid: F32 = 0,
  lid_color: Rgb = black,
  contents: Contents,
}

pub fn all(colony: Colony, is_cut_away: fn(PotId) -> Bool) -> List<Jar> {
  List
    .filled_by(layout.pot_count, id => jar_for(colony, id, is_cut_away(id)))
    .filter(jar => jar.built > 0)
}

fn look_of(colony: Colony, id: PotId, is_cut_away: Bool) -> Look {
  if colony.brood.of_pot(id) is some(young) {
    return if young.is_alive() { :hatched } else { :failed }
  }

  if is_cut_away and colony.wall.pots[id].is_built() { :cut_away } else { :whole }
}

fn jar_for(colony: Colony, id: PotId, is_cut_away: Bool) -> Jar {
  pot = colony.wall.pots[id]
  var jar = Jar {
    at: layout.place_of(id),
    look: look_of(colony, id, is_cut_away),
    built: F32(pot.coils.size),
    contents: Contents {
      has_egg: pot.has_egg,
      food: F32(pot.food),
      cuckoo_eggs: F32(pot.intruders.size),
    },
  }

  for k, clay in pot.coils { jar.coils[k] = srgb(clay.hex) }
  if pot.lid is some(clay) { (jar.lid, jar.lid_color) = (1, srgb(clay.hex)) }

  // The pellet that's being spread shrinks in her jaws as it grows on the pot.
  owner = colony.mothers[layout.owner_of(id)]
  if owner.pot == id and colony.wall.carriers[owner.id].load is some(:pellet(clay)) {
    if pot.is_built() {
      (jar.lid, jar.lid_color) = (owner.work_done(), srgb(clay.hex))
    } else {
      jar.coils[pot.coils.size] = srgb(clay.hex)
      jar.built += owner.work_done()
    }
  }

  jar
}

pub fn Jar.quad(self) -> Quad { Quad.rectangle(@at - vec2(0, 0.8), vec2(7.4, 10.8), 0) }

pub fn Jar.color_at(self, at: Vec2, light: Light) -> Rgba {
  offset = at - @at
  var paint = Paint { pixel: light.pixel }
  @paint_walls(edit paint, offset, light)
  @paint_mouth(edit paint, offset, light)
  match @look {
    :whole => {}
    :cut_away => @contents.paint(edit paint, offset, light)
    :hatched => @paint_exit(edit paint, offset)
    :failed => @wither(edit paint, offset)
  }

  if @contents.has_egg { @paint_tally(edit paint, offset, light) }
  paint.color
}

// The young wasp chews her way out through the side, and leaves the lid on.
fn Jar.paint_exit(self, edit paint: Paint, offset: Vec2) {
  hole = circle(offset, vec2(0, -0.5), 1.25) + (noise(offset * 2.4 + @at) - 0.5) * 0.6
  paint.fill(hole - 0.22, srgb(0xe8d0a8), 0.7)
  paint.fill(hole, hollow)
}

// A pot with nothing alive in it goes gray, and cracks.
fn Jar.wither(self, edit paint: Paint, offset: Vec2) {
  brightness = (paint.color.r + paint.color.g + paint.color.b) * 0.14 + paint.color.a * 0.08
  crack = abs(offset.x + abs(shading.fract(offset.y * 0.55 + @at.x) - 0.5) * 1.6 - 0.4)
  shade = brightness * (0.2 + 0.8 * smoothstep(0.08, 0.22, crack))
  paint.color = paint.color.mix(shading.gray(shade).with_alpha(paint.color.a), 0.93)
}

// Half of the pot's width at a height: a round belly, a narrow neck and a flared lip.
fn half_width(y: F32) -> F32 {
  neck = 1.0 + smoothstep(-3.1, -4.2, y) * 0.85
  max(belly.x * sqrt(saturate(1 - (y / belly.y).powi(2))), neck)
}

fn Jar.rim(self) -> F32 { pot_base - @built * coil_height }

// The index is worked out by comparing, so that the shader needs no guard.
fn Jar.coil_color(self, level: F32) -> Rgb {
  var color = @coils[0]
  for k in 1..coil_count {
    if level >= F32(k) and @built > F32(k) { color = @coils[k] }
  }

  color
}

fn Jar.paint_walls(self, edit paint: Paint, offset: Vec2, light: Light) {
  // The pot is seen from a little above, so each coil sags in the middle.
  across = offset.x / half_width(offset.y)
  sag = sqrt(saturate(1 - across * across)) * half_width(offset.y) * 0.14
  grit = noise((offset + @at) * 3.1) - 0.5
  level =
    (pot_base - offset.y + sag) / coil_height + sin(offset.x * 2.2 + @at.x) * 0.05 + grit * 0.1
  groove = smoothstep(0.32, 0.5, abs(shading.fract(level) - 0.5))

  neck = max(abs(offset.x) - half_width(min(offset.y, -2.9)), offset.y)
  outline = min(ellipse(offset, Vec2.zero(), belly), neck) + groove * 0.07
  curve = if offset.y < -2.9 { vec2(across * 0.9, 0) } else { offset / belly * 0.95 }
  color = ball(@coil_color(level), curve, light.sun, 0.1) * (1.05 + grit * 0.25 - groove * 0.22)
  paint.ink(max(max(outline, offset.y - pot_base - 0.1), @rim() - offset.y), color, 0.12)
}

fn Jar.paint_mouth(self, edit paint: Paint, offset: Vec2, light: Light) {
  (center, radius) = (vec2(0, @rim()), half_width(@rim()))
  opening = vec2(radius, radius * 0.14 + 0.32)
  paint.ink(ellipse(offset, center, opening), @coil_color(@built) * 1.1)
  paint.fill(ellipse(offset, center, opening - vec2(0.55, 0.24)), hollow)
  if @lid == 0 { return }

  dome = vec2(1.55, 0.85) * (0.3 + @lid * 0.7)
  top = center - vec2(0, 0.3)
  color = ball(@lid_color, (offset - top) / dome * 0.8, light.sun, 0.1)
  knob = circle(offset, top - vec2(0, dome.y), 0.36 * @lid)
  paint.ink(max(min(ellipse(offset, top, dome), knob), offset.y - center.y - 0.3), color, 0.12)
}

fn Jar.paint_tally(self, edit paint: Paint, offset: Vec2, light: Light) {
  y = pot_base + 1.05
  paint.fill(limb(offset, vec2(-2.4, y), vec2(2.4, y), 0.62, 0.62), hollow, 0.8)
  for k in 0..capacity {
    center = vec2((F32(k) - 2.5) * 0.96, y)
    if F32(k) < @contents.food {
      paint.fill(
        circle(offset, center, 0.43),
        ball(caterpillar_green * 1.3, (offset - center) * 1.5, light.sun, 0.3),
      )
    } else {
      paint.fill(circle(offset, center, 0.17), srgb(0x9b917f))
    }
  }
}
