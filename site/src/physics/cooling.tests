import ./grid { cell_at }

fn losses(drink: Drink, touches: Touches) -> List<Int> {
  var cooled = copy drink
  cool(edit cooled, touches, 0.75, 0.05)
  List.filled_by(drink.cells.size, i => drink.cells[i].heat - cooled.cells[i].heat)
}

test "the cells at the sides and the surface cool, and no others" {
  for i, lost in losses(Drink(), Touches {}) {
    expect if i < 72 or i % 72 == 0 or i % 72 == 71 { lost > 0 } else { lost == 0 }
  }
}

test "ice chills the right wall where it's held" {
  lost = losses(Drink(), Touches { ice: 27 })
  expect lost[cell_at(71, 100)] > 10 * lost[cell_at(0, 100)]
  expect lost[cell_at(71, 36)] == lost[cell_at(0, 36)]
}

test "a hand warms the left wall, but only if the drink is cooler than it is" {
  var drink = Drink()
  expect losses(drink, Touches { hand: 27 })[cell_at(0, 100)] > 0
  drink.lose_heat(:left_wall(100), 5 * full_cell)
  expect losses(drink, Touches { hand: 27 })[cell_at(0, 100)] < 0
}

// Whether the edges at the hand, the ice, the bare glass and the surface each lose heat (1), gain
// it (-1) or do neither (0), when they're at this temperature.
fn directions_at(degrees: Int) -> List<Int> {
  edges: List<Edge> = [:left_wall(100), :right_wall(100), :right_wall(36), :surface(30)]
  var drink = Drink()
  for edge in edges {
    cell = drink.cells[edge.cell()]
    drink.lose_heat(edge, cell.heat - degrees * cell.volume())
  }

  lost = losses(drink, Touches { hand: 27, ice: 27 })
  edges.map(edge => lost[edge.cell()].clamp(-1, 1))
}

test "the hand draws the drink toward 37 °C, the ice toward 0 °C and the air toward 18 °C" {
  expect directions_at(38) == [1, 1, 1, 1]
  expect directions_at(36) == [-1, 1, 1, 1] and directions_at(19) == [-1, 1, 1, 1]
  expect directions_at(17) == [-1, 1, -1, -1] and directions_at(1) == [-1, 1, -1, -1]
  expect directions_at(0) == [-1, 0, -1, -1]
}
