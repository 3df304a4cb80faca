// The page: it finds a GPU, moves the world on and draws it on each frame.
import browser
import gpu
import graphics
import shading { vec2 }
import ./page/camera { Camera }
import ./picture/scene
import ./rules/calendar { Date }

var screen: HTMLCanvasElement? = none
var has_gpu: Bool? = none

// A browser may take its GPU away, as after a long sleep, and then have none for a while.
task find_gpu {
  loop {
    @has_gpu = await gpu.start()
    if @has_gpu == true {
      await gpu.lost()
      @has_gpu = none
    }

    await sleep(2s)
  }
}

task play {
  run while @has_gpu == true and @screen is some(canvas)

  var date = Date { tick: 900 }
  loop {
    _ = await Window.next_frame()
    date = date.next()
    graphics.resize_to_display(canvas)
    window_size = vec2(F32(max(canvas.client_width, 1)), F32(max(canvas.client_height, 1)))
    scene.draw(canvas, Camera { window: window_size }.view(), date)
  }
}

view Page() {
  <main>
    <canvas
      role="img"
      aria-label="A warm garden wall with six stone ledges."
      on.mount={@screen = element}
    ></canvas>
    if @has_gpu == false { <p>"This page needs WebGPU."</p> }
  </main>
}
