pub fn survey_at(seconds: F64, layer_count: Int = 0) -> Survey {
  Survey {
    layer_count,
    boundaries: [],
    happenings: [],
    profile: [],
    level: 136,
    degrees: 40.0,
    seconds,
  }
}

// The surveys are two seconds apart.
pub fn calm_chart(survey_count: Int) -> Chart {
  var chart = Chart(full_capacity)
  for number in 1..=survey_count { chart.record(survey_at(2.0 * F64(number))) }
  chart
}

fn percent_along(surveys_taken: Int, survey_count: Int) -> Int {
  (calm_chart(survey_count).place_of(surveys_taken) * 100).round().to_int_clamped()
}

// The strip fills, then squeezes, and then slides.
test percent_along {
  50, 50     => 50
  50, 200    => 25
  300, 1200  => 25
  300, 1500  => 0
  1500, 1500 => 100
}
