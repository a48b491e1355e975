import ./physics/cooling { Touches, cool }
import ./physics/drink { Drink }
import ./physics/grid { rows }
import ./physics/pour { Pour }
import ./simulation { Happening }

const calm = Survey {
  layer_count: 0,
  boundaries: [],
  happenings: [],
  profile: [0.6, 0.3, 0],
  level: 136,
  degrees: 40.0,
  seconds: 2.0,
}

fn told(survey: Survey, touches: Touches = Touches {}) -> Story {
  var story = Story { births: 10, mergers: 5 }
  story.follow(survey, Handling { touches })
  story
}

test "each state of the glass has its chapter" {
  expect told(Survey { ..calm, profile: [0, 0, 0] }).chapter == :waiting
  expect told(Survey { ..calm, seconds: 0.2 }).chapter == :swirling
  expect told(calm).chapter == :blended
  expect told(Survey { ..calm, layer_count: 2 }).chapter == :layered
  expect told(Survey { ..calm, profile: [0.26, 0.25, 0.24] }).chapter == :mixed
  expect told(Survey { ..calm, layer_count: 2, degrees: 20.0 }).chapter == :cold
}

test "a drink that's kept warm is said to be, whatever state it's in, unless there's a pour" {
  survey = each(
    Survey { ..calm, profile: [0, 0, 0] },
    Survey { ..calm, seconds: 0.2 },
    calm,
    Survey { ..calm, layer_count: 2 },
    Survey { ..calm, profile: [0.26, 0.25, 0.24] },
    Survey { ..calm, degrees: 20.0 },
  )

  var story = Story {}
  story.follow(survey, Handling { is_kept_warm: true })
  expect story.chapter == :kept_warm
  story.follow(survey, Handling { is_kept_warm: true, pour: Pour {} })
  expect story.chapter == :pouring
}

test "births and mergers are added up apart" {
  (birth, merger) =
    (Happening { change: :birth, height: 9 }, Happening { change: :merger, height: 50 })
  story = told(Survey { ..calm, happenings: [birth, merger, birth] })
  expect (story.births, story.mergers) == (12, 6)
}

test "a hand is only said to warm a drink that's cooler than it is" {
  expect told(calm, touches: Touches { hand: 50 }).chapter == :held
  expect told(Survey { ..calm, degrees: 36.0 }, touches: Touches { hand: 50 }).chapter == :warmed
}

fn chapter_over_milk(touches: Touches) -> Chapter {
  told(Survey { ..calm, level: 102 }, touches: touches).chapter
}

test chapter_over_milk {
  Touches { ice: 114.9 }          => :iced
  Touches { ice: 115 }            => :ice_above
  Touches { hand: 123.9 }         => :held
  Touches { hand: 124 }           => :hand_above
  Touches { hand: 50, ice: 50 }   => :iced
  Touches { hand: 126, ice: 50 }  => :iced
  Touches { hand: 50, ice: 126 }  => :held
  Touches { hand: 126, ice: 126 } => :both_above
}

// How much more or less heat a drink loses in a moment for being touched.
fn effect_of(touches: Touches, level: F32) -> Int {
  var touched = Drink(), untouched = Drink()
  cool(edit touched, touches, level / F32(rows), 0.05)
  cool(edit untouched, Touches {}, level / F32(rows), 0.05)
  (touched.cells.sum(cell => cell.heat) - untouched.cells.sum(cell => cell.heat)).abs()
}

test "whatever touches no liquid is said to be above it, and nothing that works on it is" {
  set_time_limit(2m)
  level = F32(each(102, 104, 110, 119, 136))
  is_ice = each(true, false)
  beside = effect_of(if is_ice { Touches { ice: 50 } } else { Touches { hand: 50 } }, level)
  for height in 12..=170 {
    touches = if is_ice { Touches { ice: F32(height) } } else { Touches { hand: F32(height) } }
    words = told(Survey { ..calm, level }, touches: touches).chapter.words

    // Each one's edge is a little blurred, so it may do a trace of its work from just above.
    effect = effect_of(touches, level)
    expect if words.contains("above the drink") { 40 * effect < beside } else { effect > 0 }
  }
}
