// Small tools for shaders. A shape is given by its distance from a point, which is negative inside.
import shading { Rgb, Rgba, Vec2, noise, random, rgb, saturate, sqrt, transparent, vec2 }

pub fn circle(at: Vec2, center: Vec2, radius: F32) -> F32 { (at - center).length() - radius }

// This is only exact near the outline, which is where it matters.
pub fn ellipse(at: Vec2, center: Vec2, radii: Vec2) -> F32 {
  scaled = (at - center) / radii
  size = max(scaled.length(), 0.001)
  (size - 1) * size / max((scaled / radii).length(), 0.001 / min(radii.x, radii.y))
}

// A line with round ends, whose radius changes evenly along it.
pub fn limb(at: Vec2, from: Vec2, to: Vec2, from_radius: F32, to_radius: F32) -> F32 {
  along = saturate((at - from).dot(to - from) / max((to - from).length_squared(), 0.0001))
  (at - from.mix(to, along)).length() - from_radius - (to_radius - from_radius) * along
}

pub fn rounded_box(at: Vec2, half_size: Vec2, corner: F32) -> F32 {
  outside = at.abs() - half_size + vec2(corner, corner)
  outside.max(Vec2.zero()).length() + min(max(outside.x, outside.y), 0) - corner
}

// How much of a pixel of this size the shape covers.
pub fn coverage(distance: F32, pixel: F32) -> F32 { saturate(0.5 - distance / pixel) }

// Paint that's built up in layers. `color` is already scaled by its alpha.
pub data Paint { pixel: F32, color: Rgba = transparent }

pub fn Paint.fill(edit self, distance: F32, color: Rgb, opacity: F32 = 1) {
  @color = @color.mix(color.opaque(), coverage(distance, @pixel) * opacity)
}

// Fills a shape, with a darker line round its edge.
pub fn Paint.ink(edit self, distance: F32, color: Rgb, line: F32 = 0.1) {
  @fill(distance, (color * 0.25).mix(color, coverage(distance + line, @pixel)))
}

// The color of a glossy ball at `offset` from its middle, in radii. `sun` points toward the light.
pub fn ball(color: Rgb, offset: Vec2, sun: Vec2, gloss: F32) -> Rgb {
  facing = offset.dot(sun) * 0.7 + sqrt(saturate(1 - offset.length_squared())) * 0.7
  glint = saturate(1 - (offset - sun * 0.45).length() * 2.4).powi(2)
  color * (0.3 + saturate(facing) * 0.85) + rgb(1, 0.95, 0.85) * (glint * gloss)
}

// Noise at three scales. Rotating by a long vector also scales, and hides the noise's grid.
pub fn mottle(at: Vec2) -> F32 {
  noise(at) * 0.57
    + noise(at.rotate(vec2(1.7, 1.3))) * 0.29
    + noise(at.rotate(vec2(2.1, 4.4))) * 0.14
}

// A number from 0.0 to 1.0 that's the same all over one square of a grid.
pub fn cell_random(cell: Vec2) -> F32 {
  random((cell.x * 57 + cell.y * 1013).to_int_clamped(-1_000_000, 1_000_000))
}
