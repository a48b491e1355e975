import ./grid { cell_count }

fn after_a_second(weights: [F32]) -> Currents {
  var currents = Currents()
  for _ in 0..20 { currents.advance(weights, 1, 0.05) }
  currents
}

test "heavy liquid on the right sinks, and rolls the glass clockwise" {
  currents = after_a_second(List.filled_by(cell_count, i => F32(i % columns) / 10))
  expect currents.downward[corner_at(62, 68)] > 1 and currents.downward[corner_at(10, 68)] < -1
  expect currents.rightward[corner_at(36, 5)] > 1 and currents.rightward[corner_at(36, 130)] < -1
}

test "the glass slows the liquid that's beside it" {
  currents = after_a_second(List.filled_by(cell_count, i => F32(i % columns) / 10))
  expect currents.downward[corner_at(71, 68)] < 0.8 * currents.downward[corner_at(69, 68)]
}

test "light liquid rests on heavy liquid" {
  currents = after_a_second(List.filled_by(cell_count, i => F32(i / columns)))
  expect currents.top_speed(1) == 0
}
