// Works out what the currents and diffusion move between neighboring cells. It only makes requests
// of the Drink, so no rounding here can make or lose anything.
import ./blend { Blend }
import ./currents { Currents }
import ./drink { Drink, Parcel, full_cell }
import ./grid { CellIndex, cell_at, columns, corner_at, rows }
import ./upwind

// These are in mm² a second. That heat is so much the quicker is what makes the layers.
const heat_diffusivity: F32 = 0.14
const milk_diffusivity: F32 = 0.001

// Above this spin, eddies that are too small for the grid mix heat and milk alike.
const turbulent_spin: F32 = 5
const eddy_mixing: F32 = 0.05

// One step's flow, in whole units. What crosses a cell's side is the difference in `stream` between
// its ends, so the four sides cancel exactly. `rise` is what each cell gains as the glass fills.
pub data Flow { stream: List<Int>, rise: Int = 0, cell_height: F32, seconds: F32 }

pub fn Flow.of(currents: Currents, cell_height: F32, seconds: F32) -> Flow {
  stream = currents.stream.map(value => whole(value * (seconds * F32(full_cell))))
  Flow { stream, cell_height, seconds }
}

pub fn Flow.carry(self, edit drink: Drink, spin: [F32]) {
  // The currents only move things about, so they neither pour nor change the heat that's there.
  claim drink.in_jug == old drink.in_jug
  claim drink.cells.sum(cell => cell.heat) == (old drink.cells).sum(cell => cell.heat)

  @carry_across(edit drink, spin)
  @carry_down(edit drink, spin)
}

fn Flow.carry_across(self, edit drink: Drink, spin: [F32]) {
  sweep = Sweep.of(drink, 1, @cell_height, @seconds * @cell_height)
  for y in 0..rows {
    for x in 1..columns {
      (left, right) = (cell_at(x - 1, y), cell_at(x, y))
      volume = @stream[corner_at(x, y + 1)] - @stream[corner_at(x, y)]
      drink.carry(left, right, sweep.parcel(left, right, volume, spin[corner_at(x, y)]))
    }
  }
}

fn Flow.carry_down(self, edit drink: Drink, spin: [F32]) {
  sweep = Sweep.of(drink, columns, @cell_height, @seconds / @cell_height)
  for y in 1..rows {
    for x in 0..columns {
      (above, below) = (cell_at(x, y - 1), cell_at(x, y))
      volume = @stream[corner_at(x, y)] - @stream[corner_at(x + 1, y)] + @rise * (rows - y)
      drink.carry(above, below, sweep.parcel(above, below, volume, spin[corner_at(x, y)]))
    }
  }
}

// The drink as it was before a sweep in one direction, so that the order of the cells doesn't
// matter. `contact` times a diffusivity is the volume that two neighbors trade.
data Sweep {
  blend: Blend,
  strength_slopes: List<F32>,
  degree_slopes: List<F32>,
  cells_per_unit: F32,
  contact: F32,
}

fn Sweep.of(drink: Drink, stride: Size, cell_height: F32, contact: F32) -> Sweep {
  blend = Blend.of(drink.cells)
  Sweep {
    strength_slopes: upwind.slopes(blend.strengths, stride, columns),
    degree_slopes: upwind.slopes(blend.degrees, stride, columns),
    blend,
    cells_per_unit: 1 / (cell_height * F32(full_cell)),
    contact: contact * F32(full_cell),
  }
}

inline fn Sweep.parcel(self, from: CellIndex, to: CellIndex, volume: Int, spin: F32) -> Parcel {
  eddies = if spin.abs() > turbulent_spin { (spin.abs() - turbulent_spin) * eddy_mixing } else { 0 }
  Parcel {
    volume,
    coffee: @moved(
      @blend.strengths,
      @strength_slopes,
      from,
      to,
      F32(volume),
      milk_diffusivity + eddies,
    ),
    heat: @moved(@blend.degrees, @degree_slopes, from, to, F32(volume), heat_diffusivity + eddies),
  }
}

inline fn Sweep.moved(
  self,
  values: [F32],
  slopes: [F32],
  from: CellIndex,
  to: CellIndex,
  volume: F32,
  diffusivity: F32,
) -> Int {
  share = volume * @cells_per_unit
  carried = volume * upwind.crossing(values[from], slopes[from], values[to], slopes[to], share)
  whole(carried + diffusivity * @contact * (values[from] - values[to]))
}

inline fn whole(amount: F32) -> Int { amount.to_int() else panic("the currents have run away") }
