// Little bursts that draw the eye to what has just happened, fireflies at night, and snow.
import shading {
  Quad, Rgb, Rgba, Vec2, direction, noise, random, rgb, saturate, sin, smoothstep, srgb, vec2,
}
import ../life/news { Event }
import ../rules/calendar { Date, summer_ticks, tick_seconds }
import ../rules/cargo { Cargo }
import ../rules/layout
import ../rules/pot { coil_count }
import ./light { Light }
import ./shapes { coverage }
import ./supplies { color_of }

pub const burst_seconds: F32 = 1.1

// `age` is in seconds, and `reach` is how far its specks fly.
pub data Burst { at: Vec2, color: Rgb, reach: F32, count: Size, age: F32 = 0 }

pub fn splash(at: Vec2, cargo: Cargo) -> Burst {
  Burst { at, color: color_of(cargo), reach: 8, count: 18 }
}

pub fn burst_for(event: Event) -> Burst? {
  match event {
    :gathered(at, cargo) => Burst { at, color: color_of(cargo), reach: 4, count: 5 }
    :sealed(pot, _) => Burst {
      at: layout.rim_of(pot, coil_count),
      color: srgb(0xffffff),
      reach: 6,
      count: 14,
    }
    :repelled(at) => Burst { at, color: srgb(0x00d0c0), reach: 7, count: 14 }
    :intruded(pot) => Burst {
      at: layout.rim_of(pot, coil_count),
      color: srgb(0xff20b0),
      reach: 9,
      count: 26,
    }
    :hatched(pot, :daughter) => Burst {
      at: layout.place_of(pot),
      color: srgb(0xffd020),
      reach: 11,
      count: 30,
    }
    :hatched(pot, :cuckoo) => Burst {
      at: layout.place_of(pot),
      color: srgb(0xff20b0),
      reach: 11,
      count: 30,
    }
    :hatched(pot, _) => Burst {
      at: layout.place_of(pot),
      color: srgb(0x706860),
      reach: 5,
      count: 12,
    }
    else => none
  }
}

// A speck's `halo` is the strength of the glow around it.
pub data Speck { at: Vec2, radius: F32, color: Rgb, halo: F32 = 0 }

pub fn all(bursts: [Burst], light: Light) -> List<Speck> {
  specks = bursts.flat_map(burst => List.filled_by(burst.count, k => burst.speck(k)))
  if light.night == 0 { specks } else { specks + List.filled_by(46, k => firefly(k, light)) }
}

fn Burst.speck(self, k: Int) -> Speck {
  progress = saturate(@age / burst_seconds)
  distance = @reach * (0.4 + random(k) * 0.6) * (1 - (1 - progress).powi(3))
  at = @at + direction(F32(k) * 2.4 + @at.x) * distance + vec2(0, progress * progress * 3)
  Speck { at, radius: (0.25 + random(k + 99) * 0.3) * (1 - progress * progress), color: @color }
}

fn firefly(k: Int, light: Light) -> Speck {
  drift =
    vec2(noise(vec2(F32(k) * 7, light.time * 0.25)), noise(vec2(light.time * 0.25, F32(k) * 5)))
  home = vec2(random(k) * layout.width - 12, layout.ground - 8 - random(k + 70).powi(2) * 70)
  glow = light.night * smoothstep(-0.6, 0.8, sin(light.time * 2.2 + F32(k) * 1.9))
  Speck { at: home + drift * 24, radius: 0.3 * glow, color: rgb(0.9, 1, 0.3), halo: glow * 0.5 }
}

pub fn snow(date: Date) -> List<Speck> {
  if date.winter() == 0 { return [] }

  // This clock runs on through the turn of the year, when the date's starts again.
  time = F32((date.tick + summer_ticks / 2) % summer_ticks) * tick_seconds
  List.filled_by(500, k => {
    nearness = random(k * 3)
    x = random(k * 3 + 1) * (layout.width + 60) - 30 + sin(time * 1.5 + F32(k)) * 2
    y = shading.modulo(random(k * 3 + 2) * 160 + time * (8 + nearness * 14), 160) - 30
    Speck {
      at: vec2(x, y),
      radius: (0.2 + nearness * 0.5) * saturate(date.winter() * 2),
      color: shading.white,
    }
  })
}

pub fn Speck.quad(self) -> Quad {
  Quad.square(@at, if @halo > 0 { 2.6 } else { 1 })
}

pub fn Speck.color_at(self, place: Vec2, light: Light) -> Rgba {
  distance = (place - @at).length()
  core = coverage(distance - @radius, light.pixel) * saturate(@radius * 8)
  @color.with_alpha(saturate(core + smoothstep(2.6, 0, distance).powi(3) * @halo))
}
