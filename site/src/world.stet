// One glass of latte and the scene around it, moved on and drawn a frame at a time.
import browser
import graphics
import shading { black, sin }
import ./physics/latte { Handling }
import ./physics/pour { Pour }
import ./scene/cafe
import ./scene/fields { Fields }
import ./scene/glass
import ./scene/layout
import ./scene/liquid
import ./simulation { Simulation }

pub const ticks_per_second = 60

pub type World { simulation: Simulation, fields: Fields, ticks: Int = 0 }

pub fn World.new() -> World { World { simulation: simulation.start(), fields: Fields() } }

pub fn World.advance(edit self, ticks: Int) {
  for _ in 0..ticks {
    @simulation.tick(Handling { pour: Pour { lands_at: 35 + 2 * sin(F32(@ticks) / 23) } })
    @ticks += 1
  }

  @fields.load(@simulation.snapshot())
}

pub fn World.draw(self, canvas: HTMLCanvasElement) {
  frame = graphics.Frame.new(canvas)
  camera = layout.camera(F32(frame.width) / F32(frame.height), layout.rim_y - 14)
  frame.render_to_screen(black, (edit pass) => {
    pass.camera = camera
    cafe.draw(edit pass, F32(@ticks) / F32(ticks_per_second))
    liquid.draw(edit pass, @fields)
    glass.draw(edit pass, @fields)
  })
}
