// One glass's present, and the earlier moments that it has kept.
import ./chart { Capacity, Chart, full_capacity }
import ./serving { Serving, Wishes }

const seconds_between_moments = 30

// `moments` runs from the oldest on.
pub type History {
  pub readonly now: Serving,
  pub readonly moments: List<Serving>,
  pub readonly chart: Chart,
}
  // The strip ends at the present, and every moment is on it.
  claim @chart.surveys_taken() == @now.surveys_taken()
  claim every moment in @moments {
    @chart.slid_off <= moment.surveys_taken() <= @chart.surveys_taken()
  }
  claim every j in 0..@moments.size {
    every i in 0..j { @moments[i].surveys_taken() < @moments[j].surveys_taken() }
  }

pub fn History.new(wishes: Wishes, capacity: Capacity = full_capacity) -> History {
  claim result.moments.size == 1 and identical(result.moments[0], result.now)

  now = Serving(wishes.pour)
  History { moments: [now.duplicate()], now, chart: Chart(capacity) }
}

pub fn History.advance(edit self, ticks: Int, wishes: Wishes) {
  for _ in 0..ticks { @tick(wishes) }
}

fn History.tick(edit self, wishes: Wishes) {
  // The present only moves on by a tick, so no earlier drink gets into it.
  claim Serving.tick.calls.size == 1
  claim before Serving.tick(serving, _) { identical(serving, old @now) }
  claim every Serving.tick(serving, _) returned _ { identical(serving, @now) }

  // A moment is the present, exactly, and then never changes until it slides off the strip.
  spec began_in = half_minute_of(old @now)
  claim every moment in @moments {
    (half_minute_of(@now) > began_in and identical(moment, @now))
      or any kept in old @moments { identical(moment, kept) }
  }

  claim if half_minute_of(@now) > began_in {
    any moment in @moments { identical(moment, @now) }
  }

  claim every kept in old @moments {
    kept.surveys_taken() < @chart.slid_off or any moment in @moments { identical(moment, kept) }
  }

  half_minute = half_minute_of(@now)
  survey = @now.tick(wishes) else return
  @chart.record(survey)
  @moments.retain(moment => moment.surveys_taken() >= @chart.slid_off)
  if half_minute_of(@now) > half_minute { @moments.push(@now.duplicate()) }
}

// The clock only moves at a survey.
fn half_minute_of(serving: Serving) -> Int {
  claim result == serving.story.seconds.to_int_clamped() / 30

  serving.story.seconds.to_int_clamped() / seconds_between_moments
}
