import ./simulation { ticks_per_survey }

const untouched = Wishes { is_pouring: false }

fn seconds_of_moments(history: History) -> List<F64> {
  history.moments.map(moment => moment.story.seconds)
}

test "a moment is kept at the first survey of each half minute, until it slides off the strip" {
  set_time_limit(5m)
  capacity = 30
  var history = History(untouched, capacity: capacity), clock: List<F64> = [0.0]
  for taken in 1..=75 {
    history.advance(ticks_per_survey, untouched)
    clock.push(history.now.story.seconds)
    firsts = [0.0, 30.0, 60.0, 90.0, 120.0, 150.0].filter_map(due => {
      clock.find_where(seconds => seconds >= due)
    })

    expect seconds_of_moments(history)
      == firsts.filter(n => n >= taken - capacity).map(n => clock[n])
  }

  expect clock[75] > 120.0 and history.moments[0].story.seconds > 60.0
}
