import shading { vec2 }
import ./layers/census { Boundary }
import ./layers/steps { breadth }
import ./physics/pour { Pour }
import ./physics/stir { Stir }

// Returns the surveys of so many seconds of watching.
fn watch(edit simulation: Simulation, seconds: Int, handling: Handling) -> List<Survey> {
  var surveys = List<Survey>()
  for _ in 0..seconds * 60 / ticks_per_survey {
    for _ in 0..ticks_per_survey { simulation.tick(handling) }
    surveys.push(checked_survey(edit simulation))
  }

  surveys
}

// Expects a merger for each counted boundary that ends, and that it has gone or met another.
fn checked_survey(edit simulation: Simulation) -> Survey {
  before = simulation.census.boundaries.filter(one => one.is_counted())
  survey = simulation.survey()
  after = simulation.census.boundaries.filter(one => one.is_counted())
  kept = after.filter(one => is_within(2, one, before))
  ended = before.filter(one => not is_within(2, one, after))
  expect survey.happenings.count(one => one.change is :merger) == ended.size
  expect survey.happenings.count(one => one.change is :birth) == after.size - kept.size

  for one in ended {
    weights = Blend.of(simulation.latte.drink.cells).weights()
    densities = weights.map(weight => i32((weight * 100).to_int_clamped()))

    // Two meet at four rows, and this one may have moved two to get there.
    expect 2 * breadth(densities, one.seam) <= columns or is_within(6, one, kept)
  }

  survey
}

fn is_within(row_count: Int, boundary: Boundary, others: [Boundary]) -> Bool {
  others.any(other => (other.depth - boundary.depth).abs() <= row_count * columns)
}

test "the usual pour leaves a smooth blend, which breaks into layers as it cools" {
  set_time_limit(5m)
  var simulation = start()
  expect watch(edit simulation, 12, Handling { pour: Pour {} }).all(seen => seen.layer_count == 0)
  blend = simulation.survey().profile
  expect blend[5] > blend[45] > blend[85] > blend[125]
  for row in 2..rows {
    expect (blend[row] - 2 * blend[row - 1] + blend[row - 2]).abs() < 0.02
  }

  _ = watch(edit simulation, 24, Handling {})
  expect simulation.survey().layer_count >= 4
}

test "a gentle pour makes two layers, and stirring merges them" {
  set_time_limit(5m)
  var simulation = start()
  _ = watch(edit simulation, 22, Handling { pour: Pour { height: 1, speed: 10 } })
  expect simulation.survey().layer_count == 2

  surveys = watch(edit simulation, 3, Handling {
    stir: Stir { at: vec2(15, -100), velocity: vec2(0, 120) },
  })

  expect surveys.flat_map(seen => seen.happenings.map(one => one.change)) == [:merger]
  expect simulation.survey().layer_count == 0
}
