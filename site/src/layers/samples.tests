// The drinks that the tests of the layers look at.
import ../physics/grid { Row, cell_count, columns }
import ./densities { Densities }
import ./steps { Seam }
import ./tracing

// Pure milk is this much denser than pure coffee that's as warm. It's spelled out, so that a slip
// in the code's own figure can't change the tests too.
pub const black_to_white = 16_000

pub fn densities_by(density: fn(Int, Int) -> Int) -> Densities {
  List.filled_by(cell_count, i => i32(density(i % columns, i / columns)))
}

// All that the census is given at a survey.
pub data Sample { densities: Densities, proposed: List<Seam> }

pub fn traced(densities: Densities) -> Sample {
  Sample { densities, proposed: tracing.find_seams(densities) }
}

// A sharp step under `row`, in the columns from `left` up to `right`.
pub data Ledge { row: Int, weight: Int, left: Int, right: Int }

pub fn Ledge.new(row: Int, weight: Int = 500, left: Int = 0, right: Int = columns) -> Ledge {
  Ledge { row, weight, left, right }
}

pub fn drink_of(ledges: [Ledge]) -> Sample {
  traced(
    densities_by(
      (x, y) => ledges.sum(one => one.weight * Int(y > one.row and one.left <= x < one.right))
    )
  )
}

pub fn thick_step(top: Int, weights: [Int]) -> List<Ledge> {
  List.filled_by(weights.size, i => Ledge(top + 2 * i, weight: weights[i]))
}

// The density rises evenly from under `top` to under `bottom`, in the columns up to `right`.
pub fn filling(top: Int, bottom: Int, right: Int = columns) -> List<Ledge> {
  List.filled_by(bottom - top - 1, i => Ledge(top + 1 + i, weight: 500, right: right))
}

// A steep step under row 40, and a weaker one that's `gap` below it. A gap is summed over the
// columns, as a depth is, and is filled in so many of them. The lines are proposed as they are,
// since the tracer might round them.
pub fn pair(gap: Int, filled: Int = 0) -> Sample {
  line: Seam = List.filled_by(columns, x => Row((40 * columns + gap + x) / columns))
  densities = densities_by((x, y) => {
    (top, bottom) = (min(40, line[x]), max(40, line[x]))
    between = if x < filled { (y - top - 1).clamp(0, bottom - top - 1) } else { 0 }
    900 * Int(y > 40) + 500 * Int(y > line[x]) + 100 * between
  })

  Sample { densities, proposed: [List.filled(columns, 40), line] }
}

pub type MiddleRow = Int where 25 <= it <= 110
pub type Tilt = Int where -8 <= it <= 8
pub type BlendSlope = Int where 0 <= it <= 150

// An edge from coffee to milk, in a blend that gains `slope` with each row. It's `tilt` rows lower
// at the right wall than at the left, and either goes evenly or is steepest in its middle.
pub data Edge { middle: MiddleRow, tilt: Tilt, is_even: Bool, slope: BlendSlope }

pub fn Edge.densities(self, depth: Int) -> Densities {
  densities_by((x, y) => {
    down = F64(y - @middle) - F64(@tilt * x) / F64(columns)
    share = (down / F64(depth) + 0.5).clamp(0.0, 1.0)
    milk = if @is_even { share } else { share * share * (3.0 - 2.0 * share) }
    (F64(black_to_white) * milk).to_int_clamped() + @slope * y
  })
}
