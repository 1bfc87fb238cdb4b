// The page: it finds a GPU, and draws the world on each frame.
import browser
import gpu
import graphics
import shading { vec2 }
import ./picture/camera { Camera }
import ./picture/scene { Scene }
import ./world { World }

const step_ms = 1000.0 / 60.0
const longest_gap_ms = 100.0

var world = World.new()
var screen: HTMLCanvasElement? = none
var has_gpu: Bool? = none

// A browser may take its GPU away, as after a long sleep, and then have none for a while.
task find_gpu {
  loop {
    @has_gpu = await gpu.start()
    if @has_gpu == true {
      await gpu.lost()
      @has_gpu = none
    }

    await sleep(2s)
  }
}

task play {
  run while @has_gpu == true and @screen is some(canvas)

  var scene = Scene.new(canvas, fit(canvas), @world)
  var last_frame = await Window.next_frame(), unspent = step_ms / 4
  loop {
    now = await Window.next_frame()

    // Steps are all the same length. A hidden tab gets no frames, so the gap is limited.
    gap = min(now - last_frame, longest_gap_ms)
    unspent += gap
    last_frame = now
    while unspent >= step_ms {
      @world.step()
      unspent -= step_ms
    }

    scene.follow(@world, F32(gap / 1000))
    scene.draw(canvas, fit(canvas), @world)
  }
}

fn fit(canvas: HTMLCanvasElement) -> Camera {
  graphics.resize_to_display(canvas)
  Camera { window: vec2(F32(canvas.client_width), F32(canvas.client_height)) }
}

view Page() {
  <main>
    <canvas role="img" aria-label="A map of Europe" on.mount={@screen = element}></canvas>
    if @has_gpu == false { <p>"This page needs WebGPU."</p> }
  </main>
}
