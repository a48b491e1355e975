// How the liquid moves, in millimeters and seconds, with y running down. All that's remembered is
// its spin, or vorticity. The flow is worked out from that, and so never piles up anywhere.
import ./grid { columns, corner_at, corner_count, corners_across, rows }
import ./poisson
import ./upwind

const viscosity: F32 = 0.8

// A real eddy soon breaks up, but a flat one would whirl on until the drink was all one color. So
// there's a drag on any spin above this, which the layers' own rolls seldom reach.
const calm_spin: F32 = 2
const eddy_drag: F32 = 0.1

// Each list has a value for each corner. Positive spin is clockwise. The difference in `stream`
// between two corners is how much liquid passes between them in a second.
pub type Currents {
  pub readonly spin: List<F32>,
  pub readonly stream: List<F32>,
  pub readonly rightward: List<F32>,
  pub readonly downward: List<F32>,
  spare: List<F32>,
}

pub fn Currents.new() -> Currents {
  still = List.filled(corner_count, F32(0))
  Currents { spin: still, stream: still, rightward: still, downward: still, spare: still }
}

// `weights` has the downward pull on each cell, in mm/s².
pub fn Currents.advance(edit self, weights: [F32], cell_height: F32, seconds: F32) {
  carry(edit @spare, @spin, @rightward, 1, seconds)
  carry(edit @spin, @spare, @downward, corners_across, seconds / cell_height)
  apply_friction(edit @spare, @spin, cell_height, seconds)
  swap(edit @spin, edit @spare)
  @tip(weights, seconds)
  poisson.solve(edit @stream, @spin, cell_height)
  @cling_to_glass(cell_height)
  @find_velocities(cell_height)
}

// Speeds up the liquid that passes down between corners (x, y) and (x + 1, y).
pub fn Currents.push_down(edit self, x: Int, y: Int, speed: F32) {
  @spin[corner_at(x, y)] += speed
  @spin[corner_at(x + 1, y)] -= speed
}

// Speeds up the liquid that passes to the right between corners (x, y) and (x, y + 1).
pub fn Currents.push_right(edit self, x: Int, y: Int, speed: F32, cell_height: F32) {
  @spin[corner_at(x, y)] -= speed / cell_height
  @spin[corner_at(x, y + 1)] += speed / cell_height
}

// `left_of(x)` is the net flow down through the surface, between the left wall and x.
pub fn Currents.set_inflow(edit self, left_of: fn(Int) -> F32) {
  for x in 1..columns { @stream[x] = -left_of(x) }
}

// The most cells' worth of liquid that crosses any cell's side in a second.
pub fn Currents.top_speed(self, cell_height: F32) -> F32 {
  max(largest_difference(@stream, 1), largest_difference(@stream, corners_across)) / cell_height
}

// Positive floats are in the same order as their bits, which are much quicker to compare.
simd fn largest_difference(values: [F32], stride: Size) -> F32 {
  (earlier, later) = (values[..values.size - stride], values[stride..])
  var most: u32 = 0
  for i in 0..earlier.size { most = max(most, (later[i] - earlier[i]).abs().bits()) }
  F32.from_bits(most)
}

// The corners of a row that aren't on a wall, or those that are `offset` further on.
inline fn inner(field: [F32], y: Int, offset: Int = 0) -> [F32] {
  field[corner_at(1, y) + offset..][..columns - 1]
}

simd fn carry(
  edit moved: [F32],
  spin: [F32],
  velocities: [F32],
  stride: Size,
  cells_per_speed: F32,
) {
  slopes = upwind.slopes(spin, stride, corners_across)
  moved.copy_from(spin)
  for y in 1..rows {
    (before, here, after) = (inner(spin, y, -stride), inner(spin, y), inner(spin, y, stride))
    (slope_before, slope_after) = (inner(slopes, y, -stride), inner(slopes, y, stride))
    (slope, velocity) = (inner(slopes, y), inner(velocities, y))
    edit row = moved[corner_at(1, y)..][..columns - 1]
    for x in 0..columns - 1 {
      share = velocity[x] * cells_per_speed
      entering = upwind.crossing(before[x], slope_before[x], here[x], slope[x], share)
      leaving = upwind.crossing(here[x], slope[x], after[x], slope_after[x], share)
      row[x] += share * (entering - leaving)
    }
  }
}

simd fn apply_friction(edit slowed: [F32], spin: [F32], cell_height: F32, seconds: F32) {
  slowed.copy_from(spin)
  squash = 1 / (cell_height * cell_height)
  for y in 1..rows {
    (left, here, right) = (inner(spin, y, -1), inner(spin, y), inner(spin, y, 1))
    (above, below) = (inner(spin, y - 1), inner(spin, y + 1))
    edit row = slowed[corner_at(1, y)..][..columns - 1]
    for x in 0..columns - 1 {
      curvature = left[x] + right[x] - 2 * here[x] + (above[x] + below[x] - 2 * here[x]) * squash
      excess = here[x].abs() - calm_spin
      drag = if excess > 0 { excess * eddy_drag } else { 0 }
      row[x] = (here[x] + viscosity * curvature * seconds) / (1 + drag * seconds)
    }
  }
}

// Wherever heavy liquid lies beside light, the two begin to roll over.
simd fn Currents.tip(edit self, weights: [F32], seconds: F32) {
  for y in 1..rows {
    (above, below) = (weights[(y - 1) * columns..][..columns], weights[y * columns..][..columns])
    edit row = @spin[corner_at(1, y)..][..columns - 1]
    for x in 0..columns - 1 {
      row[x] += (above[x + 1] - above[x] + below[x + 1] - below[x]) / 2 * seconds
    }
  }
}

// The glass holds the liquid that touches it still, which spins whatever slides past.
fn Currents.cling_to_glass(edit self, cell_height: F32) {
  for y in 1..rows {
    @spin[corner_at(0, y)] = -2 * @stream[corner_at(1, y)]
    @spin[corner_at(columns, y)] = -2 * @stream[corner_at(columns - 1, y)]
  }

  for x in 1..columns {
    @spin[corner_at(x, rows)] = -2 * @stream[corner_at(x, rows - 1)] / (cell_height * cell_height)
  }
}

simd fn Currents.find_velocities(edit self, cell_height: F32) {
  for y in 1..rows {
    (left, right) = (inner(@stream, y, -1), inner(@stream, y, 1))
    (above, below) = (inner(@stream, y - 1), inner(@stream, y + 1))
    edit rightward = @rightward[corner_at(1, y)..][..columns - 1]
    edit downward = @downward[corner_at(1, y)..][..columns - 1]
    for x in 0..columns - 1 {
      rightward[x] = (below[x] - above[x]) / (2 * cell_height)
      downward[x] = (left[x] - right[x]) / 2
    }
  }
}
