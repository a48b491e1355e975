// Finds the flow that goes with a pattern of spin, by solving Poisson's equation. Each row is taken
// apart into sine waves, and each wave is then a simple problem of its own, from top to bottom.
import math { pi }
import ./grid { columns, corner_at, corners_across, rows }

const half = columns / 2

type HalfRow = [F32; half]

// Every other wave is symmetric about the middle of the glass, and the rest are antisymmetric.
// Treating the two families apart halves the work.
data Family {
  // This is 1 if the right half mirrors the left, and -1 if it's also negated.
  mirror: F32,
  to_waves: List<HalfRow>,
  from_waves: List<HalfRow>,
  curvatures: HalfRow,
}

const families: List<Family> = [family_from(1), family_from(2)]

fn family_from(first_wave: Int) -> Family {
  var to_waves = List.filled(half, [F32(0); half]), from_waves = List.filled(half, [F32(0); half])
  var curvatures: HalfRow = [0; half]
  for wave in 0..half {
    angle = pi * F64(first_wave + 2 * wave) / F64(columns)
    curvatures[wave] = F32(2.0 - 2.0 * angle.cos())
    for x in 0..half {
      height = (angle * F64(x + 1)).sin()

      // The middle corner is its own mirror image, so folding a row counts it twice.
      to_waves[x][wave] = F32(height / F64(if x == half - 1 { columns } else { half }))
      from_waves[wave][x] = F32(height)
    }
  }

  Family { mirror: if first_wave == 1 { 1 } else { -1 }, to_waves, from_waves, curvatures }
}

// Fills in `stream` so that its Laplacian is minus `spin`. Its top row is given, and it's zero at
// the walls and the bottom.
pub fn solve(edit stream: [F32], spin: [F32], cell_height: F32) {
  stream[corners_across..].fill(0)
  for family in families {
    family.add_part(edit stream, spin, cell_height * cell_height)
  }
}

// This is the Thomas algorithm, for all of the family's waves at once.
fn Family.add_part(self, edit stream: [F32], spin: [F32], height_squared: F32) {
  var waves = transform(@fold(stream, 0), @to_waves), gains: HalfRow = [0; half]
  var eliminated = List<(HalfRow, HalfRow)>()
  for y in 1..rows {
    source = transform(@fold(spin, y), @to_waves)
    for k in 0..half {
      gains[k] = 1 / (2 + height_squared * @curvatures[k] - gains[k])
      waves[k] = (waves[k] + source[k] * height_squared) * gains[k]
    }

    eliminated.push((waves, gains))
  }

  var below: HalfRow = [0; half]
  for y in reverse 1..rows {
    (own, gain) = eliminated[y - 1]
    for k in 0..half { below[k] = own[k] + gain[k] * below[k] }
    @unfold(transform(below, @from_waves), edit stream, y)
  }
}

fn Family.fold(self, field: [F32], y: Int) -> HalfRow {
  row = field[corner_at(0, y)..][..corners_across]
  var folded: HalfRow = [0; half]
  for x in 0..half { folded[x] = row[x + 1] + @mirror * row[columns - 1 - x] }
  folded
}

fn Family.unfold(self, folded: HalfRow, edit field: [F32], y: Int) {
  edit row = field[corner_at(0, y)..][..corners_across]
  for x in 0..half { row[x + 1] += folded[x] }
  for x in 0..half - 1 { row[columns - 1 - x] += @mirror * folded[x] }
}

fn transform(values: HalfRow, matrix: [HalfRow]) -> HalfRow {
  var sums: HalfRow = [0; half]
  for i, weights in matrix[..half] {
    for k in 0..half { sums[k] += values[i] * weights[k] }
  }

  sums
}
