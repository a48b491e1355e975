// One glass of latte and the scene around it, moved on and drawn a frame at a time.
import browser
import graphics
import shading { Camera2d, black, smoothstep }
import ./history { History }
import ./scene/cafe
import ./scene/fields { Fields }
import ./scene/flecks { Flecks }
import ./scene/glass
import ./scene/hand
import ./scene/ice
import ./scene/layout
import ./scene/lens { Lens }
import ./scene/liquid
import ./scene/steam
import ./scene/strip { Strip }
import ./serving { Wishes, ticks_per_second }
import ./story { Story }

// What the page needs to know about the world.
pub data Status {
  camera: Camera2d = layout.camera(1, 0),
  jug_share: F32 = 1,
  story: Story = Story {},
}

pub type World {
  history: History,
  fields: Fields,
  flecks: Flecks,
  strip: Strip,
  seconds_in_glass: F64 = 0.0,
}

pub fn World.new(wishes: Wishes) -> World {
  World {
    history: History(wishes),
    fields: Fields(),
    flecks: Flecks(),
    strip: Strip(),
  }
}

// What a lost GPU held is only pictures, which can be made again.
pub fn World.move_to_new_gpu(edit self) {
  @fields = Fields()
  @flecks = Flecks()
  @strip = Strip()
}

pub fn World.advance(edit self, ticks: Int, wishes: Wishes) {
  @history.advance(ticks, wishes)
  @strip.catch_up(@history.chart)
  snapshot = @history.now.simulation.snapshot()
  @fields.load(snapshot)
  @flecks.drift(@fields, F32(ticks), F32(snapshot.seconds - @seconds_in_glass))
  @seconds_in_glass = snapshot.seconds
}

pub fn World.status(self, aspect: F32) -> Status {
  Status { camera: @camera(aspect), jug_share: @history.now.jug.share, story: @history.now.story }
}

fn World.camera(self, aspect: F32) -> Camera2d {
  layout.camera(aspect, smoothstep(0, 1, @history.now.jug.gone))
}

pub fn World.draw(self, canvas: HTMLCanvasElement, lens: Lens) {
  frame = graphics.Frame.new(canvas)
  camera = @camera(F32(frame.width) / F32(frame.height))
  shown = @history.now
  (time, degrees) = (F32(shown.ticks) / F32(ticks_per_second), F32(shown.story.degrees))
  frame.render_to_screen(black, (edit pass) => {
    pass.camera = camera
    cafe.draw(edit pass, time)
    @strip.draw(edit pass, @history.chart, shown.boundaries)
    steam.draw(edit pass, @fields.level, degrees, time)
    liquid.draw(edit pass, @fields, lens, degrees)
    @flecks.draw(edit pass, @fields, lens)
    shown.spoon.draw(edit pass)
    shown.jug.draw(edit pass, @fields.level, time)
    glass.draw(edit pass, @fields)
    hand.draw(edit pass, shown.hand)
    ice.draw(edit pass, shown.ice, time)
  })
}
