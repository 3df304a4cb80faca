// Draws one frame. Whatever stands out from the wall goes on a layer of its own, so that its
// outline can be used again for its shadow.
import browser
import gpu
import graphics { Frame, RenderPass, Texture }
import shading { Camera2d, black, direction, gray, smoothstep, srgb, transparent, vec2, white }
import ../life/colony { Colony }
import ../life/subject { Subject }
import ../rules/calendar
import ../rules/layout { MotherId }
import ../rules/supply { Supply }
import ./backdrop
import ./lantern { Lantern }
import ./ledges { Ledge }
import ./light { Light, lantern_at }
import ./plants { Growth }
import ./pots
import ./rosettes
import ./shapes
import ./signs { Sign }
import ./sparks { Burst, Speck }
import ./supplies
import ./wasps { Wasp }

// How the viewer is looking at the colony.
pub data Shot {
  camera: Camera2d,
  preview: Supply?,
  selected: Subject?,
  is_peeking: Bool,
  bursts: List<Burst>,
  rosettes: List<MotherId>,
}

// The things that never change, which are sent to the GPU once.
pub type Scenery {
  plants: gpu.Buffer<Growth>,
  lanterns: gpu.Buffer<Lantern>,
  ledges: gpu.Buffer<Ledge>,
}

pub fn Scenery.new() -> Scenery {
  Scenery {
    plants: gpu.Buffer.of(plants.all()),
    lanterns: gpu.Buffer.of([Lantern { at: lantern_at }]),
    ledges: gpu.Buffer.of(ledges.all()),
  }
}

pub fn draw(canvas: HTMLCanvasElement, scenery: Scenery, colony: Colony, shot: Shot) {
  (date, camera) = (colony.date, shot.camera)
  var frame = Frame.new(canvas)
  time = F32(date.tick) * calendar.tick_seconds
  light = Light.new(date.time_of_day(), time, camera.size.y / F32(frame.height))

  swarm = gpu.Buffer.of(wasps.all(colony))

  fixtures = frame.render_to_texture(frame.width, frame.height, transparent, (edit pass) => {
    pass.camera = camera
    scenery.draw(edit pass, light)
    draw_fixtures(edit pass, colony, shot, light)
  })

  // Shadows are soft, so they need few pixels.
  (width, height) = (frame.width.ceil_div(3), frame.height.ceil_div(3))
  shadows = frame.render_to_texture(width, height, transparent, (edit pass) => {
    pass.camera = camera
    draw_shadows(edit pass, fixtures, light)
    draw_wasp_shadows(edit pass, swarm, light)
  })

  frame.render_to_screen(black, (edit pass) => {
    pass.camera = camera
    draw_in_light(edit pass, fixtures, shadows, light)
    draw_signs(edit pass, signs.all(colony, shot.selected), light)
    draw_wasps(edit pass, swarm, light)
    if date.winter() > 0 { draw_frost(edit pass, date.winter()) }
    draw_sparks(edit pass, sparks.all(shot.bursts, light) + sparks.snow(date), light)
  })
}

fn Scenery.draw(self, edit pass: RenderPass, light: Light) {
  pass.draw_quads(
    @lanterns,
    :premultiplied,
    lantern => lantern.quad(),
    (pixel, lantern) => lantern.color_at(pixel.position_2d(), light),
  )
  pass.draw_quads(
    @plants,
    :premultiplied,
    growth => growth.quad(light),
    (pixel, growth) => growth.color_at(pixel.position_2d(), light),
  )
  pass.draw_quads(
    @ledges,
    :premultiplied,
    ledge => ledge.quad(),
    (pixel, ledge) => ledge.color_at(pixel.position_2d(), light),
  )
}

fn draw_fixtures(edit pass: RenderPass, colony: Colony, shot: Shot, light: Light) {
  pass.draw_quads(
    gpu.Buffer.of(shot.rosettes.map(rosettes.on_ledge)),
    :premultiplied,
    rosette => rosette.quad(),
    (pixel, rosette) => rosette.color_at(pixel.position_2d(), light),
  )
  pass.draw_quads(
    gpu.Buffer.of(supplies.all(colony.wall.supplies, shot.preview)),
    :premultiplied,
    supply => supply.quad(),
    (pixel, supply) => supply.color_at(pixel.position_2d(), light),
  )
  pass.draw_quads(
    gpu.Buffer.of(pots.all(colony, id => shot.is_peeking or shot.selected == :pot(id))),
    :premultiplied,
    jar => jar.quad(),
    (pixel, jar) => jar.color_at(pixel.position_2d(), light),
  )
}

const shadow_samples = 6

fn draw_shadows(edit pass: RenderPass, fixtures: Texture, light: Light) {
  view_size = pass.camera.size
  pass.fill(pixel => {
    var blocked: F32 = 0
    for k in 0..shadow_samples {
      toward_sun = light.sun * (0.7 + F32(k) * 0.3) + direction(F32(k) * 2.4) * 0.25
      blocked += fixtures.sample(pixel.uv + toward_sun / view_size).a
    }

    gray(max(min(blocked * 0.26, 1), backdrop.tree_shade(pixel.position_2d(), light)))
  })
}

fn draw_in_light(edit pass: RenderPass, fixtures: Texture, shadows: Texture, light: Light) {
  pass.fill(pixel => {
    at = pixel.position_2d()
    fixture = fixtures.sample(pixel.uv)
    behind = backdrop.color_at(at, light, shadows.sample(pixel.uv).r)
    vignette = 1.04 - (pixel.uv - vec2(0.5, 0.5)).length_squared() * 0.4
    (behind * (1 - fixture.a) + fixture.rgb() * light.falling_on(at, 0)) * vignette
  })
}

fn draw_wasp_shadows(edit pass: RenderPass, swarm: gpu.Buffer<Wasp>, light: Light) {
  blurred = Light { ..light, pixel: max(light.pixel * 3, 0.5) }
  pass.draw_quads(
    swarm,
    :alpha,
    wasp => wasp.shadow(light).quad(),
    (pixel, wasp) => white.with_alpha(
      wasp.shadow(light).color_at(pixel.position_2d(), blurred).a * 0.8
    ),
  )
}

fn draw_wasps(edit pass: RenderPass, swarm: gpu.Buffer<Wasp>, light: Light) {
  pass.draw_quads(
    swarm,
    :premultiplied,
    wasp => wasp.quad(),
    (pixel, wasp) => {
      at = pixel.position_2d()
      wasp.color_at(at, light).times(light.falling_on(at, 0).opaque())
    },
  )
}

fn draw_signs(edit pass: RenderPass, marks: [Sign], light: Light) {
  pass.draw_quads(
    gpu.Buffer.of(marks),
    :premultiplied,
    sign => sign.quad(),
    (pixel, sign) => sign.color_at(pixel.position_2d(), light),
  )
}

// At its thickest, it hides the moment when the old pots are cleared away.
fn draw_frost(edit pass: RenderPass, winter: F32) {
  pass.fill_with_alpha(:alpha, pixel => {
    crystals = shapes.mottle(pixel.position_2d() * 0.09)
    color = srgb(0x8fa8d0).mix(srgb(0xc8d8f0), crystals)
    color.with_alpha(smoothstep(0, 0.6, winter - crystals * 0.3).powi(2))
  })
}

fn draw_sparks(edit pass: RenderPass, specks: [Speck], light: Light) {
  pass.draw_quads(
    gpu.Buffer.of(specks),
    :alpha,
    speck => speck.quad(),
    (pixel, speck) => speck.color_at(pixel.position_2d(), light),
  )
}
