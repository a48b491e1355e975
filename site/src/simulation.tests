import shading { vec2 }
import ./physics/pour { Pour }
import ./physics/stir { Stir }

// Returns the surveys of so many seconds of watching.
fn watch(edit simulation: Simulation, seconds: Int, handling: Handling) -> List<Survey> {
  var surveys = List<Survey>()
  for _ in 0..seconds * 60 / ticks_per_survey {
    for _ in 0..ticks_per_survey { simulation.tick(handling) }
    surveys.push(simulation.survey())
  }

  surveys
}

test "the usual pour leaves a smooth blend, which breaks into layers as it cools" {
  set_time_limit(5m)
  var simulation = start()
  expect watch(edit simulation, 12, Handling { pour: Pour {} }).all(seen => seen.layer_count == 0)
  blend = simulation.survey().profile
  expect blend[5] > blend[45] > blend[85] > blend[125]
  for row in 2..rows {
    expect (blend[row] - 2 * blend[row - 1] + blend[row - 2]).abs() < 0.02
  }

  _ = watch(edit simulation, 24, Handling {})
  expect simulation.survey().layer_count >= 4
}

test "a gentle pour makes two layers, and stirring merges them" {
  set_time_limit(5m)
  var simulation = start()
  _ = watch(edit simulation, 22, Handling { pour: Pour { height: 1, speed: 10 } })
  expect simulation.survey().layer_count == 2

  surveys = watch(edit simulation, 3, Handling {
    stir: Stir { at: vec2(15, -100), velocity: vec2(0, 120) },
  })

  expect surveys.flat_map(seen => seen.happenings.map(one => one.change)) == [:merger]
  expect simulation.survey().layer_count == 0
}
