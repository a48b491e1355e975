// The drink as the currents feel it: how strong, how warm and how heavy each cell is.
import ./drink { Cell }

// How hard liquid is pushed up, in mm/s², for being coffee and not milk, and for each degree.
const coffee_lift: F32 = 160
const degree_lift: F32 = 6

// A strength is the share of a cell that's coffee.
pub data Blend { strengths: List<F32>, degrees: List<F32> }

pub fn Blend.of(cells: [Cell]) -> Blend {
  var strengths = List.filled(cells.size, F32(0)), degrees = List.filled(cells.size, F32(0))
  for i, cell in cells {
    per_unit = 1 / F32(max(cell.volume(), 1))
    strengths[i] = F32(cell.coffee) * per_unit
    degrees[i] = F32(cell.heat) * per_unit
  }

  Blend { strengths, degrees }
}

// Each cell's density, given as the downward pull on it compared with ice-cold milk.
pub fn Blend.weights(self) -> List<F32> {
  List.filled_by(@strengths.size, i => -coffee_lift * @strengths[i] - degree_lift * @degrees[i])
}

test "both coffee and warmth make a cell lighter" {
  cold_milk = Cell { coffee: 0, milk: 4, heat: 40 }
  cold_latte = Cell { coffee: 1, milk: 3, heat: 40 }
  warm_milk = Cell { coffee: 0, milk: 4, heat: 120 }
  expect Blend.of([cold_milk, cold_latte, warm_milk]).weights() == [-60, -100, -180]
}
