pub fn entry_at(seconds: F64, layer_count: Int = 0, deeds: [Deed] = []) -> Entry {
  survey = Survey {
    layer_count,
    boundaries: [],
    happenings: [],
    profile: [],
    level: 136,
    degrees: 40.0,
    seconds,
  }

  Entry { survey, deeds }
}

// The surveys are two seconds apart.
pub fn calm_chart(survey_count: Int) -> Chart {
  var chart = Chart(full_capacity)
  for number in 1..=survey_count { chart.record(entry_at(2.0 * F64(number))) }
  chart
}

fn percent_along(surveys_taken: Int, survey_count: Int) -> Int {
  (calm_chart(survey_count).place_of(surveys_taken) * 100).round().to_int_clamped()
}

// The strip fills, then squeezes, and then slides.
test percent_along {
  50, 50     => 50
  50, 200    => 25
  300, 1200  => 25
  300, 1500  => 0
  1500, 1500 => 100
}

test "each survey has a bar for just its own deeds, even once some have slid off" (
  done: List<List<Deed>>,
) {
  var chart = Chart(4)
  for deeds in done { chart.record(entry_at(0.0, deeds: deeds)) }
  bars = chart.bars()
  for number in 0..done.size + 1 {
    middle = chart.place_of(number) + chart.pitch() / 2
    is_on_strip = done.size - 4 <= number < done.size
    for deed in Deed.all {
      over_it = bars.count(bar => bar.deed == deed and bar.from < middle < bar.to)
      expect over_it == if is_on_strip and done[number].has(deed) { 1 } else { 0 }
    }
  }
}
