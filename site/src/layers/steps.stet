// What it means for the density to have a step, and for a step to run across the glass.
import ../physics/grid { Column, Row, all_columns, cell_at, columns, rows }
import ./densities { Densities, black_to_white, nearly_black_to_white }

// A rise is measured from the row above a cell to the row below it.
const rows_per_rise = 2

// This is as much as a difference of 0.375% in the coffee, or of a tenth of a degree.
const least_rise = black_to_white * 375 / 100_000

// A step has to level out within this many rows above and below, unless its rise is a strong one.
const usual_reach = 7
pub const strong_reach = 20

// A rise is strong if it would go nearly from black to white within that longer reach.
const strong_rise = nearly_black_to_white * rows_per_rise / strong_reach

// Every roll is full of scraps of step, which are narrower than this.
const least_width = 8

// Two seams that are within this many rows, in some column, are on the same piece of step there.
const same_piece_rows = 2

// An unbroken line from wall to wall, given by its row in each column.
pub type Seam = List<Row>
  where it.size == columns and every x in 1..columns { (it[x] - it[x - 1]).abs() <= 1 }

// How much denser the liquid is just below a cell than just above it.
pub fn rise(densities: Densities, column: Column, row: Int) -> Int {
  require 0 < row < rows - 1
  claim result == densities[(row + 1) * columns + column] - densities[(row - 1) * columns + column]

  Int(densities[cell_at(column, row + 1)]) - densities[cell_at(column, row - 1)]
}

// At a step, the density rises at least twice as fast as it does a little above and a little below.
pub fn is_step(densities: Densities, column: Column, row: Row) -> Bool {
  if row == 0 or row == rows - 1 { return false }
  here = rise(densities, column, row)
  reach = if here >= strong_rise { strong_reach } else { usual_reach }
  here >= least_rise
    and (any above in max(row - reach, 1)..row { 2 * rise(densities, column, above) <= here })
    and (any below in row + 1..min(row + reach + 1, rows - 1) {
      2 * rise(densities, column, below) <= here
    })
}

// In how many columns the seam lies on a step, however narrow.
pub fn breadth_with_scraps(densities: Densities, seam: Seam) -> Int {
  claim result == range_list(0, columns).count(x => is_step(densities, x, seam[x]))

  var found = 0
  for column in 0..columns {
    if is_step(densities, column, seam[column]) { found += 1 }
  }

  found
}

// Whether the seam lies on a step in this column, and stays on it for longer than a scrap lasts.
pub fn runs_along(densities: Densities, seam: Seam, column: Column) -> Bool {
  claim result == any left in 0..=columns - 8 {
    left <= column < left + 8 and every x in left..left + 8 { is_step(densities, x, seam[x]) }
  }

  any left in max(column - least_width + 1, 0)..=min(column, columns - least_width) {
    every x in left..left + least_width { is_step(densities, x, seam[x]) }
  }
}

pub fn breadth_without_scraps(densities: Densities, seam: Seam) -> Int {
  claim result == range_list(0, columns).count(x => runs_along(densities, seam, x))

  var found = 0
  for column in 0..columns {
    if runs_along(densities, seam, column) { found += 1 }
  }

  found
}

// The seam's breadth without scraps, and without the columns where it's on another's piece of step.
pub fn breadth_apart(densities: Densities, seam: Seam, other: Seam) -> Int {
  claim result == range_list(0, columns)
    .count(x => (seam[x] - other[x]).abs() > 2 and runs_along(densities, seam, x))

  var found = 0
  for x in 0..columns {
    if (seam[x] - other[x]).abs() > same_piece_rows and runs_along(densities, seam, x) {
      found += 1
    }
  }

  found
}

fn is_most_of_the_glass(breadth: Int) -> Bool { 2 * breadth > columns }

pub fn seam_runs_across(densities: Densities, seam: Seam) -> Bool {
  is_most_of_the_glass(breadth_without_scraps(densities, seam))
}

// Whether the seam only runs across with the help of the step that another lies on.
pub fn needs_the_step_of(densities: Densities, seam: Seam, other: Seam) -> Bool {
  not is_most_of_the_glass(breadth_apart(densities, seam, other))
}

// The rises along a seam, added up over the columns where it lies on a step.
pub fn steepness(densities: Densities, seam: Seam) -> Int {
  all_columns.sum(x => if is_step(densities, x, seam[x]) { rise(densities, x, seam[x]) } else { 0 })
}

// Whether a step is thick enough to reach from one of these rows to the other.
pub fn is_one_step(densities: Densities, column: Column, one: Row, other: Row) -> Bool {
  every row in min(one, other)..=max(one, other) { is_step(densities, column, row) }
}

// Whether a line that's on a step would come off it, or cross a gap, on its way to another row.
pub fn leaves_its_step(densities: Densities, column: Column, from: Row, to: Row) -> Bool {
  is_step(densities, column, from) and not is_one_step(densities, column, from, to)
}

// In how many columns two seams lie on one unbroken step.
pub fn breadth_shared(densities: Densities, one: Seam, other: Seam) -> Int {
  claim result == range_list(0, columns).count(x => {
    every row in min(one[x], other[x])..max(one[x], other[x]) + 1 { is_step(densities, x, row) }
  })

  var found = 0
  for x in 0..columns {
    if is_one_step(densities, x, one[x], other[x]) { found += 1 }
  }

  found
}

pub fn share_a_step(densities: Densities, one: Seam, other: Seam) -> Bool {
  // It doesn't matter which is which.
  claim result == (2 * breadth_shared(densities, other, one) > columns)

  is_most_of_the_glass(breadth_shared(densities, one, other))
}

// However steep a blend is, it has no step where it's even.
pub proof fn an_even_blend_has_no_step(densities: Densities, column: Column, row: Row, slope: Int) {
  require every y in 1..rows - 1 { rise(densities, column, y) == slope }
  claim not is_step(densities, column, row)
}

// Black on white is never taken for a blend, whatever the shape of the edge between them. Pure milk
// is 16,000 denser than pure coffee, and a blend may go on above the edge and below it.
pub proof fn a_strong_edge_has_a_step(densities: Densities, column: Column, top: Row) {
  spec bottom = top + 20

  require 2 <= top and bottom < rows - 2
  require densities[bottom * columns + column] - densities[top * columns + column] >= 15_000
  require rise(densities, column, top - 1) <= 750 and rise(densities, column, bottom + 1) <= 750

  claim any row in top..bottom { is_step(densities, column, row) }

  // The rises of every other row add up to the whole edge, so one of those ten is strong.
  prove range_list(0, 10).sum(k => rise(densities, column, top + 1 + 2 * k)) >= 15_000
  prove any k in 0..10 { rise(densities, column, top + 1 + 2 * k) >= 1500 }
  prove every row in top + 1..bottom {
    rise(densities, column, row) < 1500 or is_step(densities, column, row)
  }
}

// Heavy liquid on top of light is about to fall, and is never taken for a step.
pub proof fn a_step_is_denser_below(densities: Densities, column: Column, row: Row) {
  require is_step(densities, column, row)
  claim 0 < row < rows - 1
    and densities[(row + 1) * columns + column] > densities[(row - 1) * columns + column]
}
