// The latte and its census together. This is the part that runs as Wasm, so the page makes only a
// few calls on it for each frame.
import ./layers/census { Census, Change, Event }
import ./layers/densities { densities_in }
import ./layers/tracing
import ./physics/blend { Blend, weight_of }
import ./physics/drink { Drink, has_kept_its_heat, milk_served, shot }
import ./physics/grid { cell_count, columns, rows }
import ./physics/latte { Handling, Latte }

// At the usual pace there are 60 ticks a second.
const steps_per_tick = 3
pub const ticks_per_survey = 12

pub unique type Simulation { latte: Latte, census: Census, surveyed_at_ms: Int = 0 }
  // Only a tick changes the glass, and only a survey changes the census.
  claim every method except [tick] { identical(@latte, old @latte) }
  claim every method except [survey] {
    @census == old @census and @surveyed_at_ms == old @surveyed_at_ms
  }

  // No boundary is older than the glass.
  claim @surveyed_at_ms >= 0
  claim every boundary in @census.boundaries { boundary.age_ms <= @surveyed_at_ms }

// Here and below, a height is in millimeters above the bottom of the drink.
pub data Happening { change: Change, height: F32 }

pub data Survey {
  layer_count: Int,
  // The heights of the counted boundaries, from the top down.
  boundaries: List<F32>,
  happenings: List<Happening>,
  // Each row's average strength.
  profile: List<F32>,
  level: F32,
  degrees: F64,
  seconds: F64,
}

// All that's needed to draw the drink. `stream` is as in Currents.
pub data Snapshot { blend: Blend, stream: List<F32>, level: F32, seconds: F64 }

export fn start() -> Simulation { Simulation { latte: Latte(), census: Census() } }

export fn Simulation.duplicate(self) -> Simulation {
  claim identical(result, self)

  Simulation { latte: @latte.duplicate(), census: @census, surveyed_at_ms: @surveyed_at_ms }
}

export fn Simulation.tick(edit self, handling: Handling) {
  claim never uses Drink.new
  claim never uses Drink.duplicate
  claim before Latte.step(_, given) { identical(given, handling) }
  claim if handling.pour is none { @latte.drink.in_jug == old @latte.drink.in_jug }
  claim if handling.is_kept_warm { has_kept_its_heat(old @latte.drink, @latte.drink) }

  for _ in 0..steps_per_tick { @latte.step(handling) }
}

export fn Simulation.jug_share(self) -> F32 { F32(@latte.drink.in_jug) / F32(shot) }

export fn Simulation.snapshot(self) -> Snapshot {
  Snapshot {
    blend: Blend.of(@latte.drink.cells),
    stream: copy @latte.currents.stream,
    level: @latte.level(),
    seconds: @latte.seconds,
  }
}

export fn Simulation.survey(edit self) -> Survey {
  // The census is taken once, of the drink as it is now, and by the glass's own clock.
  spec now = (old @latte.seconds * 1000.0).to_int_clamped()
  claim Census.survey.calls.size == 1 and @surveyed_at_ms == now
  claim before Census.survey(census, densities, proposed, elapsed_ms) {
    census == old @census
      and proposed == tracing.find_seams(densities)
      and elapsed_ms == now - old @surveyed_at_ms
  }

  claim every i in 0..cell_count {
    @census.densities[i] == (weight_of(@latte.drink.cells[i]) * 100).to_int_clamped()
  }

  // What's reported is what the census found.
  claim any Census.survey(census, _, _, _) returned events {
    census == @census and identical(result.happenings, events.map(event => Happening {
      change: event.change,
      height: height_of(event.depth, @latte),
    }))
  }

  claim result.layer_count == @census.layer_count()
  claim identical(
    result.boundaries,
    @census.boundaries.filter(one => one.is_counted()).map(one => height_of(one.depth, @latte)),
  )

  blend = Blend.of(@latte.drink.cells)
  densities = densities_in(blend)
  now_ms = (@latte.seconds * 1000.0).to_int_clamped()
  events = @census.survey(densities, tracing.find_seams(densities), now_ms - @surveyed_at_ms)
  @surveyed_at_ms = now_ms

  Survey {
    layer_count: @census.layer_count(),
    boundaries: @census.boundaries
      .filter(one => one.is_counted())
      .map(one => @height_at(one.depth)),
    happenings: events.map(event => Happening {
      change: event.change,
      height: @height_at(event.depth),
    }),
    profile: row_averages(blend.strengths),
    level: @latte.level(),
    degrees: F64(@latte.drink.cells.sum(cell => cell.heat))
      / F64(milk_served + shot - @latte.drink.in_jug),
    seconds: @latte.seconds,
  }
}

// The middle of a line's average row.
spec fn height_of(depth: Int, latte: Latte) -> F32 {
  (F32(rows) - 0.5 - F32(depth) / F32(columns)) * latte.cell_height()
}

fn Simulation.height_at(self, depth: Int) -> F32 {
  (F32(rows) - 0.5 - F32(depth) / F32(columns)) * @latte.cell_height()
}

fn row_averages(values: [F32]) -> List<F32> {
  List.filled_by(rows, row => values[row * columns..][..columns].sum() / F32(columns))
}
