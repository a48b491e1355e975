// The page: it finds a GPU, and then moves the world on and draws it for each frame.
import browser
import gpu
import graphics
import site
import ./world { World, ticks_per_second }

const config = site.Config { wasm: ["site/src/simulation"] }

var screen: HTMLCanvasElement? = none
var has_gpu: Bool? = none

// A browser may take its GPU away, as after a long sleep, and then have none for a while.
task find_gpu {
  loop {
    @has_gpu = await gpu.start()
    if @has_gpu == true {
      await gpu.lost()
      @has_gpu = none
    }

    await sleep(2s)
  }
}

task play {
  run while @has_gpu == true and @screen is some(canvas)

  var world = World()
  var last_frame = await Window.next_frame(), ticks_due = 0.5
  loop {
    now = await Window.next_frame()
    ticks_due += min(now - last_frame, 100.0) / 1000.0 * F64(ticks_per_second)
    last_frame = now
    world.advance(ticks_due.to_int_clamped())
    ticks_due -= ticks_due.floor()
    graphics.resize_to_display(canvas)
    world.draw(canvas)
  }
}

view Page() {
  <main>
    <canvas role="img" aria-label="A tall glass of latte" on.mount={@screen = element}></canvas>
    if @has_gpu == false { <p>"This page needs WebGPU."</p> }
  </main>
}
