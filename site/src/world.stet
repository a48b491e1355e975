// One glass of latte and the scene around it, moved on and drawn a frame at a time.
import browser
import graphics
import shading { Camera2d, black, smoothstep }
import ./axis { Label }
import ./history { History, MomentIndex, Stop }
import ./scene/cafe
import ./scene/fields { Fields }
import ./scene/flecks { Flecks }
import ./scene/glass
import ./scene/hand
import ./scene/ice
import ./scene/layout
import ./scene/lens { Lens }
import ./scene/liquid
import ./scene/paper { Paper }
import ./scene/steam
import ./scene/strip
import ./serving { ticks_per_second }
import ./wishes { Wishes }

// What the page needs to know about the world. A glass starts with one moment, and the present.
pub data Status {
  camera: Camera2d = layout.camera(1, 0),
  stops: List<Stop> = [Stop {}, Stop {}],
  times: List<Label> = [],
}

pub fn Status.shown(self, looking_at: MomentIndex?) -> Stop {
  @stops[looking_at else (@stops.size - 1)]
}

// The moment whose place on the strip is nearest to `x`, which is across the scene.
pub fn Status.index_nearest(self, x: F32) -> MomentIndex? {
  distances = @stops[..@stops.size - 1].map(stop => (layout.strip_x(@camera, stop.place) - x).abs())
  distances.find(try distances.min())
}

pub type World {
  history: History,
  fields: Fields,
  flecks: Flecks,
  paper: Paper,
  looking_at: MomentIndex? = none,
  closeness: F32 = 0,
  seconds_in_glass: F64 = 0.0,
}

pub fn World.new(wishes: Wishes) -> World {
  World { history: History(wishes), fields: Fields(), flecks: Flecks(), paper: Paper() }
}

// What a lost GPU held is only pictures, which can be made again.
pub fn World.move_to_new_gpu(edit self) {
  @fields = Fields()
  @paper = Paper()
  @cut_to(@looking_at)
}

pub fn World.advance(
  edit self,
  ticks: Int,
  wishes: Wishes,
  looking_at: MomentIndex?,
  is_holding_strip: Bool,
) {
  claim never uses History.go_on_from
  claim if looking_at is not none { identical(@history, old @history) }

  if looking_at != @looking_at { @cut_to(looking_at) }
  @history.advance(ticks, wishes, looking_at: looking_at)
  @paper.catch_up(@history)
  shown = @history.shown(looking_at)

  // The camera keeps still while the strip is held, or the strip would move under the finger.
  if not is_holding_strip { @closeness = smoothstep(0, 1, shown.jug.gone) }
  snapshot = shown.simulation.snapshot()
  @fields.load(snapshot)
  ticks_passed = if @looking_at is none { ticks } else { 0 }
  @flecks.drift(@fields, F32(ticks_passed), F32(snapshot.seconds - @seconds_in_glass))
  @seconds_in_glass = snapshot.seconds
}

pub fn World.go_on_from(edit self, index: MomentIndex) {
  @history.go_on_from(index)
  @paper.cut_back(@history.chart)
  @cut_to(none)
}

// The flecks can't ride the currents from one moment to another, so they're scattered afresh.
fn World.cut_to(edit self, looking_at: MomentIndex?) {
  @looking_at = looking_at
  snapshot = @history.shown(looking_at).simulation.snapshot()
  (@flecks, @seconds_in_glass) = (Flecks(level: snapshot.level), snapshot.seconds)
}

// `page_width` is the canvas's width on the page, which isn't the number of pixels that it draws.
pub fn World.status(self, aspect: F32, page_width: F32) -> Status {
  camera = layout.camera(aspect, @closeness)
  strip_width = (layout.strip_right(camera) - layout.strip_left) / camera.size.x * page_width
  Status {
    camera,
    stops: @history.stops(),
    times: axis.labels(@history.chart, strip_width.to_int_clamped()),
  }
}

pub fn World.draw(self, canvas: HTMLCanvasElement, lens: Lens) {
  frame = graphics.Frame.new(canvas)
  camera = layout.camera(F32(frame.width) / F32(frame.height), @closeness)
  shown = @history.shown(@looking_at)
  (time, degrees) = (F32(shown.ticks) / F32(ticks_per_second), F32(shown.story.degrees))
  frame.render_to_screen(black, (edit pass) => {
    pass.camera = camera
    cafe.draw(edit pass, time)
    strip.draw(edit pass, @paper, @history, @looking_at)
    steam.draw(edit pass, @fields.level, degrees, time)
    liquid.draw(edit pass, @fields, lens, degrees)
    @flecks.draw(edit pass, @fields, lens)
    shown.spoon.draw(edit pass)
    shown.jug.draw(edit pass, @fields.level, time)
    glass.draw(edit pass, @fields)
    hand.draw(edit pass, shown.hand)
    ice.draw(edit pass, shown.ice, time)
  })
}
