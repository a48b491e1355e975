import ./grid { columns }

fn poured(pour: Pour) -> Latte {
  var latte = Latte()
  while latte.drink.in_jug > 0 { latte.step(Handling { pour }) }
  latte
}

fn average(values: [F32], from_row: Int, to_row: Int) -> F32 {
  values[from_row * columns..to_row * columns].sum() / F32((to_row - from_row) * columns)
}

test "any pour fills every cell exactly, and heats none beyond the coffee" {
  set_time_limit(2m)
  latte = poured(each(Pour { height: 50, speed: 35, lands_at: -9 }, Pour { height: 1, speed: 35 }))
  expect latte.drink.cells.all(cell => cell.volume() == full_cell)
  expect Blend.of(latte.drink.cells).degrees.all(degrees => degrees < 50.1)
}

test "coffee from low down floats on the milk, and from high up it plunges" {
  set_time_limit(2m)
  gentle = Blend.of(poured(Pour { height: 1 }).drink.cells).strengths
  hard = Blend.of(poured(Pour { height: 50 }).drink.cells).strengths
  expect average(gentle, 0, 20) > 0.7 and average(gentle, 68, 136) < 0.02
  expect average(hard, 0, 20) < 0.6 and average(hard, 68, 136) > 0.12
}
