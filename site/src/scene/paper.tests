import ../chart { entry_at }

fn survey_of(boundaries: [F32], level: F32) -> Survey {
  Survey { ..entry_at(0.0).survey, boundaries, level }
}

test "a line is joined to where its own boundary was, and a newborn one to nothing" {
  climbs = climbs_between(survey_of([100, 95.5, 40], 136), survey_of([98, 93.5, 43, 20], 136))
  expect climbs.map(climb => (climb.low, climb.high))
    == [(98, 100), (93.5, 95.5), (43, 43), (20, 20)]
}

test "a line stays joined while a pour lifts it" {
  expect climbs_between(survey_of([100], 120), survey_of([103], 122))
    == [Climb { low: 100, high: 103 }]
}
