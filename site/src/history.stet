// One glass's present, and the earlier moments that it has kept.
import ./chart { Capacity, Chart, full_capacity }
import ./last_try { LastTry }
import ./serving { Serving }
import ./story { Story }
import ./wishes { Arrangement, Wishes }

const seconds_between_moments = 30

// A moment is a Serving that has been kept. The page refers to one by its position in `moments`.
pub type MomentIndex = Size

// `moments` runs from the oldest on.
pub type History {
  pub readonly now: Serving,
  pub readonly moments: List<Serving>,
  pub readonly chart: Chart,
  pub readonly last_try: LastTry? = none,
}
  // The strip ends at the present, and every moment is on it.
  claim @chart.surveys_taken() == @now.surveys_taken()
  claim every moment in @moments {
    @chart.slid_off <= moment.surveys_taken() <= @chart.surveys_taken()
  }
  claim every j in 0..@moments.size {
    every i in 0..j { @moments[i].surveys_taken() < @moments[j].surveys_taken() }
  }
  // Nothing else takes the present back.
  claim every method except [go_on_from] {
    @now.ticks > old @now.ticks or identical(@now, old @now)
  }
  claim every method except [go_on_from] { identical(@last_try, old @last_try) }
  // A moment never changes, and is kept until it slides off the strip.
  claim every method except [go_on_from] { @chart.slid_off >= old @chart.slid_off }
  claim every method except [go_on_from] {
    every kept in old @moments {
      kept.surveys_taken() < @chart.slid_off or any moment in @moments { identical(moment, kept) }
    }
  }

pub fn History.new(wishes: Wishes, capacity: Capacity = full_capacity) -> History {
  claim result.moments.size == 1 and identical(result.moments[0], result.now)

  now = Serving(wishes.pour())
  History { moments: [now.duplicate()], now, chart: Chart(capacity) }
}

pub fn History.advance(edit self, ticks: Int, wishes: Wishes, looking_at: MomentIndex? = none) {
  // Looking back leaves the glass alone.
  claim if looking_at is not none { identical(self, old self) }
  claim never uses History.go_on_from
  claim never uses Serving.duplicate except [History.tick]

  if looking_at is not none { return }
  for _ in 0..ticks { @tick(wishes) }
}

fn History.tick(edit self, wishes: Wishes) {
  // The present only moves on by a tick, so no earlier drink gets into it.
  claim Serving.tick.calls.size == 1
  claim before Serving.tick(serving, given) {
    identical(serving, old @now) and identical(given, wishes)
  }

  claim every Serving.tick(serving, _) returned _ { identical(serving, @now) }

  // A moment is the present, exactly, and one is kept for each new half minute.
  spec began_in = half_minute_of(old @now)
  claim every moment in @moments {
    (half_minute_of(@now) > began_in and identical(moment, @now))
      or any kept in old @moments { identical(moment, kept) }
  }

  claim if half_minute_of(@now) > began_in {
    any moment in @moments { identical(moment, @now) }
  }

  half_minute = half_minute_of(@now)
  entry = @now.tick(wishes) else return
  @chart.record(entry)
  @moments.retain(moment => moment.surveys_taken() >= @chart.slid_off)
  if half_minute_of(@now) > half_minute { @moments.push(@now.duplicate()) }
}

// The clock only moves at a survey.
fn half_minute_of(serving: Serving) -> Int {
  claim result == serving.story.seconds.to_int_clamped() / 30

  serving.story.seconds.to_int_clamped() / seconds_between_moments
}

pub fn History.go_on_from(edit self, index: MomentIndex) {
  require index < @moments.size
  claim identical(@now, (old @moments)[index])
  claim identical(@moments[..], (old @moments)[..index + 1])

  // Just what's cut from the strip becomes the last try.
  claim any LastTry.new(parting, dropped) returned made {
    identical(parting, @now)
      and identical(@chart.entries + dropped, old @chart.entries)
      and identical(@last_try, some(made))
  }

  @now = @moments[index].duplicate()
  @moments.truncate(index + 1)
  dropped = @chart.cut_back(@now.surveys_taken())
  @last_try = LastTry(@now, dropped)
}

pub fn History.shown(self, looking_at: MomentIndex?) -> read Serving {
  claim identical(result, if looking_at is some(index) { @moments[index] } else { @now })

  if looking_at is some(index) { @moments[index] } else { @now }
}

// What the page needs to know about a moment, or about the present. `place` is on the strip.
pub data Stop {
  place: F32 = 0,
  story: Story = Story {},
  last_try_layers: Int? = none,
  has_coffee: Bool = true,
  arrangement: Arrangement = Arrangement {},
}

// There's one for each moment, and then one for the present.
pub fn History.stops(self) -> List<Stop> {
  @moments.map(moment => @stop_at(moment)) + [@stop_at(@now)]
}

fn History.stop_at(self, serving: Serving) -> Stop {
  Stop {
    place: @chart.place_of(serving.surveys_taken()),
    story: serving.story,
    last_try_layers: @last_try?.at(serving.story.seconds)?.layer_count,
    has_coffee: serving.jug.share > 0,
    arrangement: serving.arrangement,
  }
}
