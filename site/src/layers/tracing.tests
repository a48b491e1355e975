import ./samples { densities_by }

fn arch(x: Int) -> Int { 80 + (x - 36).abs() / 4 }

test "a level step and an arched one each get one seam, from the top down" {
  densities = densities_by((x, y) => 10 * y + 200 * Int(y > 30) + 900 * Int(y > arch(x)))
  [level, arched] = find_seams(densities) else panic("there should be two seams")
  expect level.all(row => row is 30 | 31)
  for x, row in arched { expect (row - arch(x)) is 0 | 1 }
  expect steps.breadth_with_scraps(densities, arched) == columns
}

test "there's no seam in a smooth blend, at a faint step or at one that's upside down" {
  expect find_seams(densities_by((_, y) => 500 * y + y * y)).is_empty()
  expect find_seams(densities_by((_, y) => 59 * Int(y > 30))).is_empty()
  expect find_seams(densities_by((_, y) => -900 * Int(y > 30))).is_empty()
}

// Retraces a level seam, in a drink that's the same in every column and holds still.
fn retraced_row(from: Row, density: fn(Int) -> Int) -> Row {
  densities = densities_by((_, y) => density(y))
  retrace(densities, densities, List.filled(columns, from))[0]
}

test "a seam is retraced along a step that has moved up to two rows, and no further" {
  moved = each(-3..=3)
  before = densities_by((x, y) => 900 * Int(y > arch(x)))
  densities = densities_by((x, y) => 900 * Int(y > arch(x) + moved))
  seam = retrace(before, densities, List.filled_by(columns, x => Row(arch(x))))
  if moved.abs() <= 2 { expect steps.breadth_with_scraps(densities, seam) == columns }
  for x, row in seam { expect (row - arch(x)).abs() <= 2 }
}

test "a retraced seam keeps to its own step when a steeper one appears beside it" {
  other = each(37, 38, 42, 43)
  expect retraced_row(40, y => 200 * Int(y > 40) + 900 * Int(y > other)) == 40
}

test "a retraced seam climbs a thick step to its crest" {
  // The density rises fastest at row 40, and not at all from five rows away.
  (from, to) = each((36, 37), (38, 40), (40, 40), (41, 40), (44, 43))
  expect retraced_row(from, y => {
    down = (y - 40).clamp(-5, 5)
    100 * down * (10 - down.abs())
  }) == to
}
