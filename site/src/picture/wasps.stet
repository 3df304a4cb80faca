// What all wasps share: a place, a heading, legs and wings.
import shading { Quad, Rgb, Rgba, Vec2, abs, black, direction, mix, sin, smoothstep, srgb, vec2 }
import ../life/body { Body }
import ../life/brood { Hatchling }
import ../life/colony { Colony }
import ../life/cuckoo { Cuckoo }
import ../life/mother { Mother }
import ../rules/cargo { Cargo }
import ../rules/layout
import ../rules/pot { coil_count }
import ./jewel
import ./light { Light }
import ./potter
import ./shapes { Paint, ball, circle, ellipse, limb }
import ./supplies

pub type Form = potter | cuckoo | curled_cuckoo

// `color` is a potter's mark, or a cuckoo's abdomen. `pellet` and `prey` are the size of what she
// carries, from 0.0 to 1.0. Whatever is below `hidden_from` has gone into a pot.
pub data Wasp {
  form: Form = :potter,
  body: Body,
  size: F32 = 1,
  color: Rgb,
  pellet: F32 = 0,
  pellet_color: Rgb = black,
  prey: F32 = 0,
  hidden_from: F32 = 1000,
}

pub fn all(colony: Colony) -> List<Wasp> {
  colony.brood.hatched.filter(young => young.is_alive()).map(young => young_wasp(young, colony))
    + colony.cuckoos.map(cuckoo_wasp)
    + colony.mothers.map(mother => mother_wasp(mother, colony.wall.carriers[mother.id].load))
}

// The more that she had to eat, the larger she is.
fn young_wasp(young: Hatchling, colony: Colony) -> Wasp {
  size = (0.5 + F32(colony.wall.pots[young.pot].food) * 0.075) * smoothstep(-0.3, 0.9, young.age)
  if young.outcome == :cuckoo {
    return Wasp {
      form: :cuckoo,
      body: young.body,
      size: size * 1.3,
      color: jewel.gems[young.pot % 3],
    }
  }

  mother = colony.mothers[layout.owner_of(young.pot)]
  Wasp { body: young.body, size, color: srgb(mother.mind.temperament.hex) }
}

fn cuckoo_wasp(thief: Cuckoo) -> Wasp {
  wasp = Wasp {
    form: :cuckoo,
    body: thief.body,
    size: 1.15,
    color: jewel.gems[thief.id.floor_mod(3)],
  }

  match thief.activity {
    :curled => Wasp { ..wasp, form: :curled_cuckoo }
    :laying(pot) => Wasp { ..wasp, hidden_from: layout.rim_of(pot, coil_count).y + 0.3 }
    else => wasp
  }
}

fn mother_wasp(mother: Mother, load: Cargo?) -> Wasp {
  wasp = Wasp { body: mother.body, size: 1.1, color: srgb(mother.mind.temperament.hex) }
  left = 1 - mother.work_done()
  rim = layout.rim_of(mother.pot, coil_count)
  if mother.activity == :laying { return Wasp { ..wasp, hidden_from: rim.y + 0.3 } }
  match load {
    some(:pellet(clay)) => Wasp { ..wasp, pellet: left, pellet_color: srgb(clay.hex) }
    some(:caterpillar) => Wasp { ..wasp, prey: left }
    none => wasp
  }
}

// She looks a little larger in the air, where she's nearer.
fn Wasp.scale(self) -> F32 { @size * (1 + @body.lift * 0.1) }

pub fn Wasp.quad(self) -> Quad {
  across = @body.facing * (@scale() * 4.8)
  Quad { center: @body.at - across * 0.1, across, down: across.perpendicular() }
}

// The higher she flies, the farther off her shadow falls.
pub fn Wasp.shadow(self, light: Light) -> Wasp {
  Wasp { ..self, body: Body { ..@body, at: @body.at - light.sun * (0.9 + @body.lift * 2.6) } }
}

pub fn Wasp.color_at(self, place: Vec2, light: Light) -> Rgba {
  unturn = vec2(@body.facing.x, -@body.facing.y)
  (at, sun) = ((place - @body.at).rotate(unturn) / @scale(), light.sun.rotate(unturn))
  var paint = Paint { pixel: light.pixel / @scale() }
  half = vec2(at.x, abs(at.y))
  match @form {
    :potter => {
      @paint_load(edit paint, at, sun)
      @paint_legs(edit paint, half, srgb(0xb5701a))
      potter.paint(edit paint, at, sun, @color, @body.clock)
      @paint_wings(edit paint, half, 3.7)
    }
    :cuckoo => {
      @paint_legs(edit paint, half * 1.15, srgb(0x145058))
      jewel.paint(edit paint, at, sun, @color, @body.clock)
      @paint_wings(edit paint, half, 2.7)
    }
    :curled_cuckoo => jewel.paint_curled(edit paint, at, sun, @color, @body.clock)
  }

  paint.color * smoothstep(0.15, -0.15, place.y - @hidden_from)
}

fn Wasp.paint_load(self, edit paint: Paint, at: Vec2, sun: Vec2) {
  if @pellet > 0 {
    (center, radius) = (vec2(2.35, 0), 0.3 + @pellet * 0.65)
    paint.ink(circle(at, center, radius), ball(@pellet_color, (at - center) / radius, sun, 0.5))
  }

  if @prey > 0 {
    crosswise = vec2(at.y, at.x - 2.1 + at.y * at.y * 0.16)
    supplies.paint_caterpillar(edit paint, crosswise / (0.3 + @prey), @body.clock * 9)
  }
}

// Her legs spread to stand, and trail behind her in the air.
fn Wasp.paint_legs(self, edit paint: Paint, half: Vec2, color: Rgb) {
  for k in 0..3 {
    angle = mix(0.9 + F32(k) * 0.7, 2.1 + F32(k) * 0.3, @body.lift)
    hip = vec2(0.4 - F32(k) * 0.45, 0.4)
    knee = hip + direction(angle) * (0.95 + F32(k) * 0.12)
    foot = knee + direction(angle + (F32(k) - 0.8) * 0.5) * 0.95
    paint.fill(min(limb(half, hip, knee, 0.11, 0.09), limb(half, knee, foot, 0.08, 0.04)), color)
  }
}

// Wings fold along her back at rest. In flight, each shows in three places at once, like a blur.
fn Wasp.paint_wings(self, edit paint: Paint, half: Vec2, length: F32) {
  for k in 0..3 {
    spread = 1.65 + F32(k) * 0.36 + sin(@body.clock * 47 + F32(k) * 2) * 0.16
    along = (half - vec2(0.2, 0.55)).rotate(direction(-mix(2.6, spread, @body.lift)))
    wing = ellipse(along, vec2(length / 2, 0), vec2(length / 2, mix(0.36, 0.56, @body.lift)))
    rim = smoothstep(-0.16, 0, wing)
    paint.fill(wing, srgb(0xc9d8e8).mix(srgb(0x6a4420), 0.35 + rim * 0.65), 0.2 + rim * 0.12)
  }
}
