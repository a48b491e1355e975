// The whole shot lies on the milk, at one warmth, and goes evenly into it over so many rows.
pub fn floated(depth: Int) -> Drink {
  cells = List.filled_by(cell_count, i => {
    coffee =
      (full_cell / 2 + (67 - 2 * (i / columns)) * full_cell / (2 * depth)).clamp(0, full_cell)
    Cell { coffee, milk: full_cell - coffee, heat: full_cell / 2 * 85 }
  })

  Drink { cells, in_jug: 0 }
}

test "the jug gives its shot and no more, which just fills the glass" {
  var drink = Drink()
  drink.pour(3, shot - 5)
  drink.pour(4, 100)
  expect drink.in_jug == 0
  expect drink.cells[4] == Cell { coffee: 5, milk: 75_000_000, heat: 3_000_000_250 }
  expect drink.cells.sum(cell => cell.volume()) == full_cell * cell_count
}

test "milk makes up a parcel when there's too little coffee" {
  var drink = Drink()
  drink.pour(0, 10)
  drink.carry(0, 1, Parcel { volume: 100, coffee: 30, heat: 7 })
  expect drink.cells[0] == Cell { coffee: 0, milk: 74_999_910, heat: 3_000_000_493 }
  expect drink.cells[1] == Cell { coffee: 10, milk: 75_000_090, heat: 3_000_000_007 }
}

test "heat is booked to the edge that it crossed" {
  var drink = Drink()
  drink.lose_heat(:left_wall(2), -30)
  drink.lose_heat(:right_wall(2), 100)
  drink.lose_heat(:surface(9), 5)
  expect (drink.lost_through_glass, drink.lost_through_surface) == (70, 5)
  expect [144, 215, 9].map(i => drink.cells[i].heat - 3_000_000_000) == [30, -100, -5]
}
