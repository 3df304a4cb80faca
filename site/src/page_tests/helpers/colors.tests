// Tells what's in the picture by its colors.
import shading { Vec2, direction, vec2 }
import test_tabs { TestColor }
import ./visit { Visit, usual_scale }

// These are spelled out, and not taken from the code, so that a slip there would show.
pub const terracotta: u32 = 0xc2512b
pub const slate: u32 = 0x46709c
pub const plum: u32 = 0x7a3f66
pub const caterpillar_green: u32 = 0xb4e23c
pub const flag_red: u32 = 0xe8182c

// The middle of a sprig's flower, and the petals round it.
pub const blossom: u32 = 0xffd040
pub const petals: u32 = 0xf06020

// Whether a color in the picture could be this one, allowing for the warm light and for shading.
pub fn looks_like(seen: TestColor, hex: u32) -> Bool {
  wanted = TestColor { r: Int(hex >> 16), g: Int((hex >> 8) & 255), b: Int(hex & 255) }
  (seen_sum, wanted_sum) = (seen.r + seen.g + seen.b + 1, wanted.r + wanted.g + wanted.b)
  redness = seen.r * 100 / seen_sum - wanted.r * 100 / wanted_sum
  blueness = seen.b * 100 / seen_sum - wanted.b * 100 / wanted_sum
  redness.abs() <= 5 and blueness.abs() <= 5 and wanted_sum * 3 / 5 < seen_sum < wanted_sum * 5 / 4
}

pub fn is_jewel(seen: TestColor) -> Bool { max(seen.g, seen.b) > seen.r + 40 }

pub fn is_plaster(seen: TestColor) -> Bool { seen.r > 200 and seen.r > seen.g > seen.b + 15 }

pub fn is_pink(seen: TestColor) -> Bool { seen.r > seen.g + 70 and seen.b > seen.g + 30 }

// ## Supplies

// A lump has a glint in its middle, so this looks a little above that. `scale` is how many pixels
// one of the garden's units covers.
pub fn color_of_lump(visit: Visit, point: Vec2, scale: F32) -> TestColor {
  visit.color_at_pixel(point - vec2(0, 0.6) * scale)
}

pub fn shows_lump_at_pixel(visit: Visit, point: Vec2, scale: F32, hex: u32) -> Bool {
  looks_like(color_of_lump(visit, point, scale), hex)
}

pub fn shows_lump(visit: Visit, place: Vec2, hex: u32) -> Bool {
  shows_lump_at_pixel(visit, place * usual_scale, usual_scale, hex)
}

// There's bare wall where a lump would show.
pub fn shows_no_lump(visit: Visit, place: Vec2) -> Bool {
  is_plaster(color_of_lump(visit, place * usual_scale, usual_scale))
}

// Whether the flower in the middle of a sprig is there.
pub fn shows_blossom(visit: Visit, place: Vec2) -> Bool {
  looks_like(visit.color_at(place), blossom)
}

// Whether there's a caterpillar on one of a sprig's leaves, which go round it three places at a
// time.
pub fn shows_caterpillar(visit: Visit, at: Vec2, leaf: Int = 0) -> Bool {
  angle = F32(leaf * 3 % 8) * 0.71 - 4.2
  across_leaf = List.filled_by(7, k => at + direction(angle + F32(k) * 0.05) * 3.5)
  across_leaf.any(place => looks_like(visit.color_at(place), caterpillar_green))
}

pub fn shows_flag(visit: Visit, at: Vec2) -> Bool {
  looks_like(visit.color_at(at + vec2(-0.3, -2.6)), flag_red)
}
