// The page: it finds a GPU, moves the world on and draws it on each frame.
import browser
import gpu
import graphics
import icons { Icon }
import shading { vec2 }
import widgets/dialog
import widgets/toasts
import widgets/tooltips
import ./life/contest { Contest }
import ./page/card { Card }
import ./page/cross
import ./page/game
import ./page/guide { Guide }
import ./page/keys
import ./page/masthead { Masthead }
import ./page/nameplates { Nameplates }
import ./page/pointer
import ./page/preview
import ./page/results { Results }
import ./page/rosettes
import ./page/toolbar { Toolbar, WholeWallButton, ZoomButtons }
import ./page/tools
import ./page/viewer
import ./page/viewpoint
import ./picture/scene

// A rosette only goes up as an award, and only comes down after a yes. Nothing else is saved.
claim before rosettes.take_down() { dialog.confirm returned true }
claim never uses Storage.set except [rosettes.award, rosettes.take_down]

// Only a lifted pointer or Enter puts out or sweeps a supply, and never a move or the wheel.
claim never uses Contest.put_out except [pointer.lift, cross.click]
claim never uses Contest.sweep except [pointer.lift, cross.click]

var screen: HTMLCanvasElement? = none
var bar: HTMLElement? = none
var has_gpu: Bool? = none

// A browser may take its GPU away, as after a long sleep, and then have none for a while.
task find_gpu {
  loop {
    @has_gpu = await gpu.start()
    if @has_gpu == true {
      await gpu.lost()
      @has_gpu = none
    }

    await sleep(2s)
  }
}

task play {
  run while @has_gpu == true and @screen is some(canvas) and @bar is some(bar)

  scenery = scene.Scenery.new()
  var last_frame = await Window.next_frame()
  loop {
    now = await Window.next_frame()

    // A hidden tab gets no frames, so the gap is limited.
    seconds = min(now - last_frame, 250.0) / 1000.0
    last_frame = now
    game.advance(seconds)

    graphics.resize_to_display(canvas, most_pixels: 3_000_000)
    window_size = vec2(F32(max(canvas.client_width, 1)), F32(max(canvas.client_height, 1)))
    viewpoint.update(window_size, window_size.y - F32(bar.offset_top), F32(seconds))
    scene.draw(canvas, scenery, game.colony, viewer.shot())
  }
}

view Page() {
  var is_reading_guide = false
  live needs_hint =
    not tools.has_used_one and game.colony.date.summer == 1 and game.colony.date.day() <= 4

  <main class="light" on.keydown={keys.press(event)}>
    // The nameplates are part of the garden, so a gesture can begin on one.
    <div
      class="garden"
      on.pointerdown={pointer.press(event)}
      on.pointermove={pointer.move(event)}
      on.pointerup={pointer.lift(event)}
      on.pointercancel={pointer.cancel(event)}
      // Or the browser would add a click, for a card that has just opened under the finger.
      on.touchend={event.prevent_default()}
      on.wheel={pointer.turn_wheel(event)}
    >
      <canvas
        id="wall"
        tabindex="-1"
        role="img"
        aria-label="Potter wasps build clay pots on a warm wall while cuckoo wasps lurk. Tap to put out mud or caterpillars."
        on.mount={@screen = element}
        on.pointermove={pointer.hover(event)}
        on.pointerleave={preview.hide()}
        on.keydown.enter={if not event.repeat { cross.click() }}
      ></canvas>
      if @has_gpu != false { <Nameplates/> }
    </div>
    if @has_gpu == false {
      <p class="no-gpu panel">"This page needs WebGPU."</p>
    } else {
      if cross.at is some(place) {
        point = viewpoint.camera.point_over(place)
        <Icon
          name={icons.crosshair}
          class="cross"
          style.left="{point.x}px"
          style.top="{point.y}px"
        />
      }
      <Masthead/>
      if game.selected is some(subject) { <Card subject={subject}/> }
      if @needs_hint {
        <p class="hint panel">
          if game.contest.offer() == :open {
            "Tap to put out food or mud. Short trips keep a jar safe. Tap a mother to back her."
          } else {
            "Tap the wall to put out food or mud. The shorter a mother's trips, the safer her jar."
          }
        </p>
      }
      <Toolbar on.mount={@bar = element} on.guide={@is_reading_guide = true}/>
      <ZoomButtons/>
      <WholeWallButton/>
    }
    if @is_reading_guide { <Guide on.close={@is_reading_guide = false}/> }
    if game.shown_ending is some(ending) {
      <Results report={ending.report} backed={ending.backed} on.close={game.hide_results()}/>
    }
    <dialog.ConfirmDialog/>
    <tooltips.Tooltips/>
    <toasts.ToastList/>
  </main>
}
