// The drink as the currents feel it: how strong, how warm and how heavy each cell is.
import ./drink { Cell }

// How hard liquid is pushed up, in mm/s², for being coffee and not milk, and for each degree.
pub const coffee_lift: F32 = 160
const degree_lift: F32 = 6

// A strength is the share of a cell that's coffee.
pub data Blend { strengths: List<F32>, degrees: List<F32> }

pub fn Blend.of(cells: [Cell]) -> Blend {
  claim identical(result.strengths, cells.map(cell => per_volume(cell.coffee, cell)))
  claim identical(result.degrees, cells.map(cell => per_volume(cell.heat, cell)))

  var strengths = List.filled(cells.size, F32(0)), degrees = List.filled(cells.size, F32(0))
  for i, cell in cells {
    per_unit = 1 / F32(max(cell.volume(), 1))
    strengths[i] = F32(cell.coffee) * per_unit
    degrees[i] = F32(cell.heat) * per_unit
  }

  Blend { strengths, degrees }
}

spec fn per_volume(amount: Int, cell: Cell) -> F32 {
  F32(amount) * (1 / F32(max(cell.coffee + cell.milk, 1)))
}

// Each cell's density, given as the downward pull on it compared with ice-cold milk.
pub fn Blend.weights(self) -> List<F32> {
  List.filled_by(@strengths.size, i => -coffee_lift * @strengths[i] - degree_lift * @degrees[i])
}

pub spec fn weight_of(cell: Cell) -> F32 {
  -160 * per_volume(cell.coffee, cell) - 6 * per_volume(cell.heat, cell)
}

// Rounding can't make or hide a step, which is a rise of 0.6.
pub proof fn a_weight_is_nearly_exact(cell: Cell) {
  spec volume = cell.coffee + cell.milk

  require cell.coffee >= 0,
    cell.milk >= 0,
    75_000_000 <= volume <= 100_000_000,
    0 <= cell.heat <= 6_000_000_000

  claim (
    F64(weight_of(cell)) + (160.0 * F64(cell.coffee) + 6.0 * F64(cell.heat)) / F64(volume)
  ).abs() <= 0.001
}

test "both coffee and warmth make a cell lighter" {
  cold_milk = Cell { coffee: 0, milk: 4, heat: 40 }
  cold_latte = Cell { coffee: 1, milk: 3, heat: 40 }
  warm_milk = Cell { coffee: 0, milk: 4, heat: 120 }
  expect Blend.of([cold_milk, cold_latte, warm_milk]).weights() == [-60, -100, -180]
}
