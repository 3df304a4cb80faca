// The page: it finds a GPU, moves the world on and draws it on each frame.
import browser
import gpu
import graphics
import shading { vec2 }
import ./page/camera { Camera }
import ./picture/scene
import ./page/game

var screen: HTMLCanvasElement? = none
var has_gpu: Bool? = none

// A browser may take its GPU away, as after a long sleep, and then have none for a while.
task find_gpu {
  loop {
    @has_gpu = await gpu.start()
    if @has_gpu == true {
      await gpu.lost()
      @has_gpu = none
    }

    await sleep(2s)
  }
}

task play {
  run while @has_gpu == true and @screen is some(canvas)

  var last_frame = await Window.next_frame()
  loop {
    now = await Window.next_frame()

    // A hidden tab gets no frames, so the gap is limited.
    game.advance(min(now - last_frame, 250.0) / 1000.0)
    last_frame = now
    graphics.resize_to_display(canvas)
    window_size = vec2(F32(max(canvas.client_width, 1)), F32(max(canvas.client_height, 1)))
    scene.draw(canvas, Camera { window: window_size }.view(), game.colony)
  }
}

view Page() {
  <main>
    <canvas
      role="img"
      aria-label="A warm garden wall with six stone ledges."
      on.mount={@screen = element}
    ></canvas>
    if @has_gpu == false { <p>"This page needs WebGPU."</p> }
  </main>
}
