// The page: it moves the world on and draws it, once for each frame.
import browser
import gpu
import graphics
import ./scene
import ./world { World }

// A hidden tab gets no frames, so the time between two of them is limited.
const longest_frame_ms = 50.0

var screen: HTMLCanvasElement? = none
var has_gpu: Bool? = none

// A browser may take its GPU away, as after a long sleep, and then have none for a while.
task find_gpu {
  loop {
    @has_gpu = await gpu.start()
    if @has_gpu == true {
      await gpu.lost()
      @has_gpu = none
    }

    await sleep(2s)
  }
}

task play {
  run while @screen is some(canvas)

  var world = World()
  var last_frame = await Window.next_frame()
  loop {
    now = await Window.next_frame()
    seconds = F32((now - last_frame).clamp(0.0, longest_frame_ms) / 1000.0)
    last_frame = now
    if @has_gpu != true { continue }

    graphics.resize_to_display(canvas)
    world.aspect = F32(max(canvas.width, 1)) / F32(max(canvas.height, 1))
    world.advance(seconds)
    scene.draw(world, canvas)
  }
}

view Page() {
  <main>
    <canvas
      role="img"
      aria-label="A gravel road at sunset, where bouncing wheels dig ripples."
      on.mount={@screen = element}
    ></canvas>
    if @has_gpu == false {
      <p role="alert">"This page needs a browser that has WebGPU."</p>
    }
  </main>
}
