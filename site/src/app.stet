// The page: it finds a GPU, and then moves the world on and draws it for each frame.
import browser
import gpu
import graphics
import shading { Vec2, vec2 }
import site
import ./barista { Barista }
import ./captions { Heading, Scale, StripCaptions }
import ./controls { Controls }
import ./history { MomentIndex }
import ./keyboard { KeyboardPointer }
import ./look_back { LookBack }
import ./pointers
import ./requests { ask }
import ./serving { ticks_per_second }
import ./viewing
import ./world { Status, World }

const config = site.Config { wasm: ["site/src/simulation"] }

var screen: HTMLCanvasElement? = none
var has_gpu: Bool? = none
var gpus_found = 0
var status = Status {}

// The moments that she has gone on from since the last frame. Only a frame can reach the world.
var goings_on = List<MomentIndex>()

live shown = @status.shown(requests.looking_at)

// A browser may take its GPU away, as after a long sleep, and then have none for a while.
task find_gpu {
  loop {
    @has_gpu = await gpu.start()
    if @has_gpu == true {
      @gpus_found += 1
      await gpu.lost()
      @has_gpu = none
    }

    await sleep(2s)
  }
}

task play {
  run while @screen is some(canvas)
  restart on requests.glasses_served

  // The last glass's moments mustn't be offered while this one waits for a frame or a GPU.
  @status = Status { camera: @status.camera }
  @goings_on.clear()
  await until @has_gpu == true
  var world = World(requests.wishes), gpu_in_use = @gpus_found
  var last_frame = await Window.next_frame(), ticks_due = 0.5
  loop {
    now = await Window.next_frame()

    // The glass stands still while there's no GPU, and goes on from there with the next one.
    await until @has_gpu == true
    if gpu_in_use != @gpus_found { world.move_to_new_gpu() }
    gpu_in_use = @gpus_found
    for index in @goings_on.take() { world.go_on_from(index) }

    // The gap is limited, so that a slow machine runs the world slowly and doesn't fall behind.
    pace = if viewing.is_hurried { 3.0 } else { 1.0 }
    ticks_due += min((now - last_frame) * pace, 100.0) / 1000.0 * F64(ticks_per_second)
    last_frame = now
    world.advance(
      ticks_due.to_int_clamped(),
      requests.wishes,
      requests.looking_at,
      requests.is_holding_strip,
    )
    ticks_due -= ticks_due.floor()
    graphics.resize_to_display(canvas, most_pixels: 2_500_000)
    world.draw(canvas, viewing.lens)
    @status = world.status(F32(canvas.width) / F32(canvas.height), F32(canvas.client_width))
  }
}

// The later moments go from the page at once, since without a GPU the next frame may be far off.
fn go_on_from(index: MomentIndex) {
  stop = copy @status.stops[index]
  ask(:go_on_with(stop.arrangement))
  @status.stops = @status.stops[..=index] + [stop]
  @goings_on.push(index)
}

view Page() {
  <main class="dark">
    <Heading
      shown={@shown}
      is_looking_back={requests.is_looking_back}
      is_touching={requests.wishes.arrangement.is_touching()}
    />
    <div class="stage">
      <canvas
        class.still={requests.is_looking_back}
        role="application"
        tabindex="0"
        aria-describedby="keys"
        aria-label="A tall glass of latte, between a hand and an ice cube, with a strip that charts its layers."
        on.mount={@screen = element}
        on.pointerdown={if event.button == 0 { pointers.grab(event.id, place_of(event), @status) }}
        on.pointermove={pointers.drag(event.id, place_of(event), @status)}
        on.pointerup={pointers.let_go(event.id)}
        on.pointercancel={pointers.let_go(event.id)}
        on.keydown={keyboard.press(event, @status)}
        on.blur={keyboard.let_go()}
      ></canvas>
      <KeyboardPointer camera={@status.camera}/>
      if @has_gpu == true {
        <StripCaptions story={@shown.story} times={@status.times} camera={@status.camera}/>
      }
      <Scale lens={viewing.lens} camera={@status.camera}/>
      if @has_gpu == false { <p class="alert">"This page needs WebGPU."</p> }
    </div>
    <Controls shown={@shown}>
      <LookBack stops={@status.stops} on.go_on={go_on_from(value)}/>
    </Controls>
    <Barista/>
  </main>
}

fn place_of(event: PointerEvent) -> Vec2 {
  uv = vec2(F32(event.x / max(event.width, 1.0)), F32(event.y / max(event.height, 1.0)))
  @status.camera.top_left + uv * @status.camera.size
}
