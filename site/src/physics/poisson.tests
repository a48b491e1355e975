import random
import ./grid { corner_count }

test "the flow has the spin that was asked for, and doesn't cross the glass" {
  cell_height: F32 = each(0.75, 1.0)
  var dice = random.new(7)
  spin = List.filled_by(corner_count, _ => F32(dice.float() - 0.5))
  var stream = List.filled(corner_count, F32(0))
  for x in 1..columns { stream[x] = F32(dice.float()) }
  solve(edit stream, spin, cell_height)

  for y in 1..rows {
    expect stream[corner_at(0, y)] == 0 and stream[corner_at(columns, y)] == 0
    for x in 1..columns {
      i = corner_at(x, y)
      across = stream[i - 1] + stream[i + 1] - 2 * stream[i]
      down = stream[i - corners_across] + stream[i + corners_across] - 2 * stream[i]
      expect (across + down / (cell_height * cell_height) + spin[i]).abs() < 0.001
    }
  }

  expect stream[corner_at(0, rows)..].all(value => value == 0)
}
