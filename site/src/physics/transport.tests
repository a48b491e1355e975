test "in a still glass, heat spreads much faster than coffee" {
  var drink = Drink()
  drink.pour(36, full_cell / 4)
  still = Currents()
  for _ in 0..100 { Flow.of(still, 0.75, 0.05).carry(edit drink, still.spin) }

  // The drop made its cell a quarter coffee, and 2.5 degrees warmer than the rest.
  blend = Blend.of(drink.cells)
  expect 0.24 < blend.strengths[36] < 0.25
  expect 40.2 < blend.degrees[36] < 40.8
  expect blend.degrees[37] > 40.1 and blend.degrees[cell_at(36, 1)] > 40.1
}

test "a clockwise current carries coffee to the right along the surface" {
  var drink = Drink()
  drink.pour(10, full_cell / 4)
  var flow = Flow.of(Currents(), 0.75, 0)
  flow.stream[corner_at(11, 1)] = full_cell / 10
  flow.carry(edit drink, Currents().spin)
  expect drink.cells[9].coffee == 0
  expect drink.cells[11].coffee > full_cell / 50
  expect drink.cells[11].volume() == full_cell / 4 * 3
}

// The mean square of the distance that something has spread sideways from column 36.
fn spread(amounts: [Int]) -> F64 {
  squares = List.filled_by(amounts.size, i => amounts[i] * (i % columns - 36).pow(2))
  F64(squares.sum()) / F64(amounts.sum())
}

test "heat spreads about 140 times as fast as milk" {
  var drink = Drink()
  drink.pour(36, full_cell / 100)
  still = Currents()
  for _ in 0..100 { Flow.of(still, 0.75, 0.05).carry(edit drink, still.spin) }

  coffee = spread(drink.cells.map(cell => cell.coffee))
  warmth = spread(drink.cells.map(cell => cell.heat - 40 * cell.volume()))
  expect 133.0 < warmth / coffee < 147.0
}
