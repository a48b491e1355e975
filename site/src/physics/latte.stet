// The whole glass, moved on one step at a time.
import ./blend { Blend }
import ./cooling { Touches }
import ./currents { Currents }
import ./drink { Drink, full_cell, has_kept_its_heat }
import ./grid { cell_count, rows }
import ./pour { Pour }
import ./stir { Stir }
import ./transport { Flow }

// A step lasts until the fastest liquid has crossed most of a cell. So with a steady number of
// steps to a frame, the pour is seen in slow motion, and the cooling in time lapse.
const cells_per_step: F32 = 0.7
const longest_step: F32 = 0.06
const longest_disturbed_step: F32 = 0.005
const step_growth: F32 = 1.004

// This is in cells a second, and is far too slow to move one unit of anything in a step.
const faintest_speed: F32 = 1e-10

// What's being done to the glass.
pub data Handling {
  pour: Pour? = none,
  stir: Stir? = none,
  touches: Touches = Touches {},
  is_kept_warm: Bool = false,
}

pub type Latte {
  pub readonly drink: Drink,
  pub readonly currents: Currents,
  pub readonly seconds: F64 = 0.0,
  pub readonly step_seconds: F32 = longest_disturbed_step,
}
  // Every cell gets as much from the jug as any other, so none is left that can't be shared out.
  claim @drink.in_jug % cell_count == 0

pub fn Latte.new() -> Latte { Latte { drink: Drink(), currents: Currents() } }

pub fn Latte.duplicate(self) -> Latte {
  claim identical(result, self)

  Latte {
    drink: @drink.duplicate(),
    currents: @currents,
    seconds: @seconds,
    step_seconds: @step_seconds,
  }
}

pub fn Latte.cell_height(self) -> F32 { 1 - F32(@drink.in_jug) / F32(full_cell * cell_count) }

pub fn Latte.level(self) -> F32 { F32(rows) * @cell_height() }

pub fn Latte.step(edit self, handling: Handling) {
  // Coffee leaves the jug when it's asked to and at no other time, and never goes back.
  claim if handling.pour is none { @drink.in_jug == old @drink.in_jug }
  claim if handling.pour is not none and old @drink.in_jug > 0 { @drink.in_jug < old @drink.in_jug }
  claim @drink.in_jug <= old @drink.in_jug

  // It's the same drink throughout. Only the stream adds to it, and only cooling takes its heat.
  claim never uses Drink.new
  claim never uses Drink.duplicate
  claim never uses Drink.pour except [Pour.land]
  claim never uses Drink.lose_heat except [cooling.cool]
  claim if handling.is_kept_warm { has_kept_its_heat(old @drink, @drink) }

  // The drink is moved once, and cooled once unless it's kept warm, for just as long as the clock
  // goes on.
  claim Flow.carry.calls.size == 1
  claim cooling.cool.calls.size == (if handling.is_kept_warm { 0 } else { 1 })
  claim every Flow.carry(flow, _, _) returned _ {
    identical(@seconds, old @seconds + F64(flow.seconds))
  }

  claim every cooling.cool(_, touches, _, seconds) returned _ {
    identical(touches, handling.touches) and identical(@seconds, old @seconds + F64(seconds))
  }

  stream = if @drink.in_jug > 0 { handling.pour?.wobbled(@seconds) } else { none }
  if stream is not none or handling.stir is not none {
    @step_seconds = min(@step_seconds, longest_disturbed_step)
  }

  @move_currents(stream, handling.stir)
  speed = @currents.top_speed(@cell_height())
  @step_seconds =
    min(min(@step_seconds * step_growth, longest_step), cells_per_step / max(speed, 1))

  // With no cooling to drive them, currents can fade into subnormal floats, which are very slow.
  if handling.is_kept_warm and 0 < speed < faintest_speed { @currents = Currents() }

  // The currents count on the stream for the whole step, so the step ends if the jug runs dry.
  seconds = min(@step_seconds, stream?.seconds_left(@drink) else longest_step)
  var flow = Flow.of(@currents, @cell_height(), seconds)
  if stream is some(pour) { pour.land(edit @drink, edit flow) }
  flow.carry(edit @drink, @currents.spin)
  if not handling.is_kept_warm {
    cooling.cool(edit @drink, handling.touches, @cell_height(), seconds)
  }

  @seconds += F64(seconds)
}

fn Latte.move_currents(edit self, stream: Pour?, spoon: Stir?) {
  if spoon is some(stir) { stir.drive(edit @currents, @cell_height()) }
  if stream is some(pour) {
    pour.drive(edit @currents, @drink, @step_seconds)
  } else {
    @currents.set_inflow(_ => 0)
  }

  @currents.advance(Blend.of(@drink.cells).weights(), @cell_height(), @step_seconds)
}
