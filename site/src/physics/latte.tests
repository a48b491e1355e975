import random
import shading { vec2 }
import ./drink { Parcel }
import ./grid { cell_at, columns, corner_at }

// Gives back the heat that the air took in so many seconds, as if the glass were a vacuum flask.
pub fn undo_cooling(edit latte: Latte, seconds: F32) {
  cooling.cool(edit latte.drink, Touches {}, latte.cell_height(), -seconds)
}

// Has neighbors trade milk for coffee as fast as they trade heat, in a full glass.
pub fn hurry_the_milk(edit latte: Latte, seconds: F32) {
  coffees = latte.drink.cells.map(cell => cell.coffee)
  for y in 0..rows {
    for x in 0..columns {
      for (right, down) in [(x + 1, y), (x, y + 1)] {
        if right == columns or down == rows { continue }
        (from, to) = (cell_at(x, y), cell_at(right, down))
        coffee = (F32(coffees[from] - coffees[to]) * 0.14 * seconds).to_int_clamped()
        latte.drink.carry(from, to, Parcel { volume: 0, coffee, heat: 0 })
      }
    }
  }
}

pub fn at_rest(take drink: Drink) -> Latte { Latte { drink, currents: Currents() } }

fn poured(pour: Pour) -> Latte {
  var latte = Latte()
  while latte.drink.in_jug > 0 { latte.step(Handling { pour }) }
  latte
}

fn average(values: [F32], from_row: Int, to_row: Int) -> F32 {
  values[from_row * columns..to_row * columns].sum() / F32((to_row - from_row) * columns)
}

test "any pour fills every cell exactly, and heats none beyond the coffee" {
  set_time_limit(2m)
  latte = poured(each(Pour { height: 50, speed: 35, lands_at: -9 }, Pour { height: 1, speed: 35 }))
  expect latte.drink.cells.all(cell => cell.volume() == full_cell)
  expect Blend.of(latte.drink.cells).degrees.all(degrees => degrees < 50.1)
}

test "coffee from low down floats on the milk, and from high up it plunges" {
  set_time_limit(2m)
  gentle = Blend.of(poured(Pour { height: 1 }).drink.cells).strengths
  hard = Blend.of(poured(Pour { height: 50 }).drink.cells).strengths
  expect average(gentle, 0, 20) > 0.7 and average(gentle, 68, 136) < 0.02
  expect average(hard, 0, 20) < 0.6 and average(hard, 68, 136) > 0.12
}

test "a spoon drags the milk along with it" {
  var latte = Latte()
  for _ in 0..30 {
    latte.step(Handling { stir: Stir { at: vec2(10, -30), velocity: vec2(40, -40) } })
  }

  expect latte.currents.rightward[corner_at(46, 96)] > 20
  expect latte.currents.downward[corner_at(46, 96)] < -20
}

test "rough handling keeps the cells level, and between the temperatures of ice and coffee" {
  set_time_limit(5m)
  var latte = Latte(), dice = random.new(each(1, 2))
  for _ in 0..40 {
    pour = Pour { height: 50, speed: 35, lands_at: F32(dice.below(72)) }
    at = vec2(F32(dice.below(57) - 28), F32(-10 - dice.below(137)))
    stir = Stir { at, velocity: vec2(F32(dice.below(2000) - 1000), F32(dice.below(2000) - 1000)) }
    handling = Handling {
      pour: if dice.below(2) == 0 { pour } else { none },
      stir: if dice.below(2) == 0 { stir } else { none },
      touches: Touches { hand: F32(dice.below(136)), ice: F32(dice.below(136)) },
    }

    for _ in 0..dice.below(120) { latte.step(handling) }
    expect latte.drink.cells.all(cell => cell.volume() == latte.drink.cells[0].volume())
    expect Blend.of(latte.drink.cells).degrees.all(degrees => 0 < degrees < 50.1)
  }
}

test "no heat crosses the glass or the surface while it's kept warm, and then it cools again" {
  var latte = Latte()
  for _ in 0..200 { latte.step(Handling { is_kept_warm: true }) }
  expect latte.drink.cells == Drink().cells and latte.seconds > 1.0
  latte.step(Handling {})
  expect latte.drink.lost_through_glass > 0 and latte.drink.lost_through_surface > 0
}

test "coffee that's poured into milk that's kept warm loses no heat" {
  set_time_limit(2m)
  pour = each(Pour { height: 50, speed: 35, lands_at: -9 }, Pour { height: 1, speed: 35 })
  var latte = Latte()
  while latte.drink.in_jug > 0 { latte.step(Handling { pour, is_kept_warm: true }) }
  expect latte.drink.cells.all(cell => cell.volume() == full_cell)
  expect Blend.of(latte.drink.cells).degrees.all(degrees => 39.9 < degrees < 50.1)
  expect latte.drink.lost_through_surface == 0 and latte.drink.lost_through_glass == 0
  expect 2 * latte.drink.cells.sum(cell => cell.heat) == 85 * full_cell * cell_count
}

// Plain milk that has been stirred gets this calm after about an hour of being kept warm.
test "currents that have all but died in a drink that's kept warm stop, and faint ones don't" {
  (push, is_stopped) = each((1e-10, true), (1e-6, false))
  var latte = Latte()
  latte.currents.push_down(30, 60, F32(push))
  for _ in 0..10 { latte.step(Handling { is_kept_warm: true }) }
  expect (latte.currents == Currents()) == is_stopped
}
