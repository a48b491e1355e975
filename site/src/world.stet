// One glass of latte and the scene around it, moved on and drawn a frame at a time.
import browser
import graphics
import shading { Camera2d, Vec2, black, smoothstep }
import ./physics/cooling { Touches }
import ./physics/latte { Handling }
import ./physics/pour { Pour }
import ./scene/cafe
import ./scene/fields { Fields }
import ./scene/flecks { Flecks }
import ./scene/glass
import ./scene/hand
import ./scene/hold { Hold }
import ./scene/ice
import ./scene/jug { Jug }
import ./scene/layout
import ./scene/lens { Lens }
import ./scene/liquid
import ./scene/spoon { Spoon }
import ./scene/steam
import ./scene/strip { Strip }
import ./simulation { Simulation, ticks_per_survey }
import ./story { Story }

pub const ticks_per_second = 60

// What the person has asked for.
pub data Wishes {
  pour: Pour = Pour {},
  is_pouring: Bool = true,
  touches: Touches = Touches {},
  spoon_at: Vec2? = none,
  lens: Lens = :latte,
  is_hurried: Bool = false,
}

// What the page needs to know about the world.
pub data Status {
  camera: Camera2d = layout.camera(1, 0),
  jug_share: F32 = 1,
  story: Story = Story {},
}

pub type World {
  simulation: Simulation,
  fields: Fields,
  flecks: Flecks,
  jug: Jug,
  hand: Hold = Hold {},
  ice: Hold = Hold {},
  spoon: Spoon = Spoon {},
  strip: Strip,
  story: Story = Story {},
  ticks: Int = 0,
  seconds_in_glass: F64 = 0.0,
}

pub fn World.new(wishes: Wishes) -> World {
  World {
    simulation: simulation.start(),
    fields: Fields(),
    flecks: Flecks(),
    jug: Jug(wishes.pour),
    strip: Strip(),
  }
}

// What a lost GPU held is only pictures, which can be made again.
pub fn World.move_to_new_gpu(edit self) {
  @fields = Fields()
  @flecks = Flecks()
  @strip.move_to_new_gpu()
}

pub fn World.advance(edit self, ticks: Int, wishes: Wishes) {
  for _ in 0..ticks { @tick(wishes) }
  snapshot = @simulation.snapshot()
  @fields.load(snapshot)
  @flecks.drift(@fields, F32(ticks), F32(snapshot.seconds - @seconds_in_glass))
  @seconds_in_glass = snapshot.seconds
  @jug.share = snapshot.jug_share
}

fn World.tick(edit self, wishes: Wishes) {
  @jug.tick(wishes.pour, wishes.is_pouring)
  @hand.tick(wishes.touches.hand)
  @ice.tick(wishes.touches.ice)
  @spoon.tick(wishes.spoon_at)
  handling = Handling {
    pour: if @jug.is_pouring() { wishes.pour } else { none },
    stir: @spoon.stir(F32(ticks_per_second)),
    touches: Touches { hand: @hand.touching_at(), ice: @ice.touching_at() },
  }

  @simulation.tick(handling)
  @ticks += 1
  if @ticks % ticks_per_survey == 0 {
    survey = @simulation.survey()
    @strip.record(survey)
    @story.follow(survey, handling)
  }
}

pub fn World.status(self, aspect: F32) -> Status {
  Status { camera: @camera(aspect), jug_share: @jug.share, story: @story }
}

fn World.camera(self, aspect: F32) -> Camera2d {
  layout.camera(aspect, smoothstep(0, 1, @jug.gone))
}

pub fn World.draw(self, canvas: HTMLCanvasElement, lens: Lens) {
  frame = graphics.Frame.new(canvas)
  camera = @camera(F32(frame.width) / F32(frame.height))
  time = F32(@ticks) / F32(ticks_per_second)
  frame.render_to_screen(black, (edit pass) => {
    pass.camera = camera
    cafe.draw(edit pass, time)
    @strip.draw(edit pass)
    steam.draw(edit pass, @fields.level, F32(@story.degrees), time)
    liquid.draw(edit pass, @fields, lens, F32(@story.degrees))
    @flecks.draw(edit pass, @fields, lens)
    @spoon.draw(edit pass)
    @jug.draw(edit pass, @fields.level, time)
    glass.draw(edit pass, @fields)
    hand.draw(edit pass, @hand)
    ice.draw(edit pass, @ice, time)
  })
}
