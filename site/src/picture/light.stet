// The light at one moment of the day. Everything is colored by it, so that it all looks like one
// place.
import math { pi }
import shading { Rgb, Vec2, cos, noise, rgb, sin, smoothstep, vec2 }

// `sun` points toward the light, and has a length of 1. `night` runs from 0.0 to 1.0. `time` is in
// seconds, and drives whatever sways or twinkles. `pixel` is a pixel's size in the garden's units.
pub data Light {
  sun: Vec2,
  direct: Rgb,
  ambient: Rgb,
  warmth: F32,
  night: F32,
  time: F32,
  pixel: F32,
}

pub const lantern_at = vec2(146, 50)

pub fn Light.new(time_of_day: F32, time: F32, pixel: F32) -> Light {
  night = smoothstep(0.83, 0.9, time_of_day) * smoothstep(1, 0.96, time_of_day)
  warmth = max(smoothstep(0.14, 0, time_of_day), smoothstep(0.62, 0.84, time_of_day))

  // The sun crosses from left to right, and the moon carries the shadows back by morning.
  crossing = min(time_of_day / 0.88, (1 - time_of_day) / 0.12)
  sunlight = rgb(0.74, 0.64, 0.47).mix(rgb(0.86, 0.46, 0.2), warmth)
  skylight = rgb(0.42, 0.42, 0.52).mix(rgb(0.36, 0.3, 0.42), warmth)
  Light {
    sun: vec2(-cos(crossing * pi) * 0.9, -0.6 - sin(crossing * pi) * 0.4).normalize_or_zero(),
    direct: sunlight.mix(rgb(0.04, 0.07, 0.15), night),
    ambient: skylight.mix(rgb(0.06, 0.08, 0.2), night),
    warmth,
    night,
    time,
    pixel,
  }
}

// The light that falls on a place, where `shade` of the direct light is blocked.
pub fn Light.falling_on(self, at: Vec2, shade: F32) -> Rgb {
  flicker = 0.9 + noise(vec2(@time * 3, 0)) * 0.2
  lamplight = @night * flicker / (1 + (at - lantern_at).length_squared() * 0.0022)
  @ambient + @direct * (1 - shade) + rgb(1.1, 0.58, 0.18) * lamplight
}

expect Light.new(0.4, 0, 1).night == 0 and Light.new(0.93, 0, 1).night == 1
expect Light.new(0.1, 0, 1).sun.x < 0 < Light.new(0.7, 0, 1).sun.x
