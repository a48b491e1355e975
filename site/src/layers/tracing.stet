// Looks for the seams that follow steps best. It only proposes them, and the census decides.
import ../physics/grid { Column, Row, all_columns, cell_at, cell_count, columns, rows }
import ./densities { Densities, nearly_black_to_white }
import ./steps { Seam, is_one_step, is_step, leaves_its_step, rise, strong_reach }

const most_seams = 24

// What a new seam scores in a column for the cell that it lies on, from the best down.
table Footing | score: Int {
  halfway     | 14
  crest       | 13
  flank       | 10
  off_step    | 0
}

// What a retraced seam scores in a column for its move there, from the best down. It makes for the
// nearest crest. With none in reach, it climbs toward one a row at a time.
table Move             | score: Int {
  stay_on_crest        | 14
  one_row_to_crest     | 13
  two_rows_to_crest    | 12
  climb_one_row        | 11
  stay_on_flank        | 10
  one_row_along_flank  | 9
  two_rows_along_flank | 8
  wander               | 0
}

// A seam pays for bending, and for touching a step that another has taken.
const bend = -2
const taken = -100

// No seam goes through a cell with this score, since any other way scores more.
const out_of_reach = -1_000_000

// A step is followed this far between one survey and the next.
pub const most_rows_moved = 2

// The seams come in order from the top of the glass.
pub fn find_seams(densities: Densities) -> List<Seam> {
  var scores =
    List.filled_by(cell_count, i => footing_at(densities, i % columns, i / columns).score)
  var seams = List<Seam>()
  while seams.size < most_seams {
    seam = best_seam(scores)
    if all_columns.count(x => scores[cell_at(x, seam[x])] > 0) < columns / 2 { break }
    for column, row in seam { strike_out(edit scores, column, row) }
    seams.push(seam)
  }

  seams.sorted_by(seam => seam.sum())
}

fn footing_at(densities: Densities, column: Column, row: Row) -> Footing {
  if not is_step(densities, column, row) { return :off_step }
  if is_halfway(densities, column, row) { return :halfway }
  beside = max(rise(densities, column, row - 1), rise(densities, column, row + 1))
  if rise(densities, column, row) >= beside { :crest } else { :flank }
}

// Whether this cell is halfway from black to white. A deep edge has many low crests that come and
// go, and a seam that hopped between them would never last its minute.
fn is_halfway(densities: Densities, column: Column, row: Row) -> Bool {
  far_above: Int = densities[cell_at(column, max(row - strong_reach, 0))]
  far_below: Int = densities[cell_at(column, min(row + strong_reach, rows - 1))]
  halfway = (far_above + far_below) / 2
  far_below - far_above >= nearly_black_to_white
    and densities[cell_at(column, row - 1)] <= halfway < densities[cell_at(column, row + 1)]
}

// Traces a seam afresh, close to where it was, so that it goes with the step that it lay on
// `before`.
pub fn retrace(before: Densities, densities: Densities, seam: Seam) -> Seam {
  var scores = List.filled(cell_count, out_of_reach)
  for column, from in seam {
    for row in max(from - most_rows_moved, 0)..=min(from + most_rows_moved, rows - 1) {
      if leaves_its_step(densities, column, from, row) { continue }
      scores[cell_at(column, row)] = move_to(before, densities, column, from, row).score
    }
  }

  best_seam(scores)
}

fn move_to(before: Densities, densities: Densities, column: Column, from: Row, row: Row) -> Move {
  if not is_step(densities, column, row) { return :wander }
  moved = (row - from).abs()
  above = rise(densities, column, row - 1)
  here = rise(densities, column, row)
  below = rise(densities, column, row + 1)
  is_crest = here > above and here >= below

  // A sharp step keeps its seam, even where a steeper one beside it hides its crest.
  if moved == 0 {
    return if is_crest or is_sharp(densities, column, row) {
      :stay_on_crest
    } else {
      :stay_on_flank
    }
  }

  if is_crest {
    return if moved == 1 { :one_row_to_crest } else { :two_rows_to_crest }
  }

  left_behind = if from < row { above } else { below }
  if moved == 1 and here > left_behind { return :climb_one_row }

  // The flank of some other step is no place to go.
  if not is_one_step(before, column, from, row) { return :wander }
  if moved == 1 { :one_row_along_flank } else { :two_rows_along_flank }
}

// Whether the density jumps over twice as much just under this cell as it does a row to either
// side.
fn is_sharp(densities: Densities, column: Column, row: Row) -> Bool {
  beside = max(jump_under(densities, column, row - 1), jump_under(densities, column, row + 1))
  jump_under(densities, column, row) > 2 * beside
}

fn jump_under(densities: Densities, column: Column, row: Row) -> Int {
  Int(densities[cell_at(column, row + 1)]) - densities[cell_at(column, row)]
}

fn best_seam(scores: [Int]) -> Seam {
  // A cell's total is the best that a seam can score from there to the right wall.
  var totals = List.filled(cell_count, out_of_reach)
  for column in reverse 0..columns {
    for row in 0..rows {
      if scores[cell_at(column, row)] == out_of_reach { continue }
      onward = if column + 1 < columns { best_move(totals, column + 1, row).1 } else { 0 }
      totals[cell_at(column, row)] = scores[cell_at(column, row)] + onward
    }
  }

  var row: Row = 0
  for start in 1..rows {
    if totals[cell_at(0, start)] > totals[cell_at(0, row)] { row = start }
  }

  var seam: List<Row> = [row]
  for column in 1..columns {
    row = best_move(totals, column, row).0
    seam.push(row)
  }

  seam
}

// The best row at which to enter a column from `row` of the one before, and what that scores.
inline fn best_move(totals: [Int], column: Column, row: Row) -> (Row, Int) {
  var best: (Row, Int) = (row, totals[cell_at(column, row)])
  for next in [max(row - 1, 0), min(row + 1, rows - 1)] {
    total = totals[cell_at(column, next)] + bend
    if total > best.1 { best = (next, total) }
  }

  best
}

// Takes the whole thickness of a step, so that no other seam follows it too.
fn strike_out(edit scores: [Int], column: Column, row: Row) {
  var top: Int = row, bottom: Int = row
  while top > 0 and scores[cell_at(column, top - 1)] > 0 { top -= 1 }
  while bottom < rows - 1 and scores[cell_at(column, bottom + 1)] > 0 { bottom += 1 }
  for y in top..=bottom { scores[cell_at(column, y)] = taken }
}
