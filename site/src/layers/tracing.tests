import ./samples { densities_by }

fn arch(x: Int) -> Int { 80 + (x - 36).abs() / 4 }

test "a level step and an arched one each get one seam, from the top down" {
  densities = densities_by((x, y) => 10 * y + 200 * Int(y > 30) + 900 * Int(y > arch(x)))
  [level, arched] = find_seams(densities) else panic("there should be two seams")
  expect level.all(row => row is 30 | 31)
  for x, row in arched { expect (row - arch(x)) is 0 | 1 }
  expect steps.breadth(densities, arched) == columns
}

test "there's no seam in a smooth blend, at a faint step or at one that's upside down" {
  expect find_seams(densities_by((_, y) => 500 * y + y * y)).is_empty()
  expect find_seams(densities_by((_, y) => 59 * Int(y > 30))).is_empty()
  expect find_seams(densities_by((_, y) => -900 * Int(y > 30))).is_empty()
}
