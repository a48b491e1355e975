import ./physics/cooling { Touches }
import ./simulation { Happening }

const calm = Survey {
  layer_count: 0,
  boundaries: [],
  happenings: [],
  profile: [0.6, 0.3, 0],
  level: 136,
  degrees: 40.0,
  seconds: 2.0,
}

fn told(survey: Survey, touches: Touches = Touches {}) -> Story {
  var story = Story { births: 10, mergers: 5 }
  story.follow(survey, Handling { touches })
  story
}

test "each state of the glass has its chapter" {
  expect told(Survey { ..calm, profile: [0, 0, 0] }).chapter == :waiting
  expect told(Survey { ..calm, seconds: 0.2 }).chapter == :swirling
  expect told(calm).chapter == :blended
  expect told(Survey { ..calm, layer_count: 2 }).chapter == :layered
  expect told(Survey { ..calm, profile: [0.26, 0.25, 0.24] }).chapter == :mixed
  expect told(Survey { ..calm, layer_count: 2, degrees: 20.0 }).chapter == :cold
}

test "births and mergers are added up apart" {
  (birth, merger) =
    (Happening { change: :birth, height: 9 }, Happening { change: :merger, height: 50 })
  story = told(Survey { ..calm, happenings: [birth, merger, birth] })
  expect (story.births, story.mergers) == (12, 6)
}

test "a hand is only said to warm a drink that's cooler than it is" {
  expect told(calm, touches: Touches { hand: 50 }).chapter == :held
  expect told(Survey { ..calm, degrees: 36.0 }, touches: Touches { hand: 50 }).chapter == :warmed
}
