// The whole glass, moved on one step at a time.
import ./blend { Blend }
import ./cooling { Touches }
import ./currents { Currents }
import ./drink { Drink, full_cell }
import ./grid { cell_count, rows }
import ./pour { Pour }
import ./stir { Stir }
import ./transport { Flow }

// A step lasts until the fastest liquid has crossed most of a cell. So with a steady number of
// steps to a frame, the pour is seen in slow motion, and the cooling in time lapse.
const cells_per_step: F32 = 0.7
const longest_step: F32 = 0.06
const longest_disturbed_step: F32 = 0.005
const step_growth: F32 = 1.004

// What's being done to the glass.
pub data Handling { pour: Pour? = none, stir: Stir? = none, touches: Touches = Touches {} }

pub type Latte {
  pub readonly drink: Drink,
  pub readonly currents: Currents,
  pub readonly seconds: F64 = 0.0,
  pub readonly step_seconds: F32 = longest_disturbed_step,
}

pub fn Latte.new() -> Latte { Latte { drink: Drink(), currents: Currents() } }

pub fn Latte.cell_height(self) -> F32 { 1 - F32(@drink.in_jug) / F32(full_cell * cell_count) }

pub fn Latte.level(self) -> F32 { F32(rows) * @cell_height() }

pub fn Latte.step(edit self, handling: Handling) {
  stream = if @drink.in_jug > 0 { handling.pour?.wobbled(@seconds) } else { none }
  if stream is not none or handling.stir is not none {
    @step_seconds = min(@step_seconds, longest_disturbed_step)
  }

  @move_currents(stream, handling.stir)
  @step_seconds = min(
    min(@step_seconds * step_growth, longest_step),
    cells_per_step / max(@currents.top_speed(@cell_height()), 1),
  )

  // The currents count on the stream for the whole step, so the step ends if the jug runs dry.
  seconds = min(@step_seconds, stream?.seconds_left(@drink) else longest_step)
  var flow = Flow.of(@currents, @cell_height(), seconds)
  if stream is some(pour) { pour.land(edit @drink, edit flow) }
  flow.carry(edit @drink, @currents.spin)
  cooling.cool(edit @drink, handling.touches, @cell_height(), seconds)
  @seconds += F64(seconds)
}

fn Latte.move_currents(edit self, stream: Pour?, spoon: Stir?) {
  if spoon is some(stir) { stir.drive(edit @currents, @cell_height()) }
  if stream is some(pour) {
    pour.drive(edit @currents, @drink, @step_seconds)
  } else {
    @currents.set_inflow(_ => 0)
  }

  @currents.advance(Blend.of(@drink.cells).weights(), @cell_height(), @step_seconds)
}
