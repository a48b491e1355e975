import random
import shading { vec2 }
import ./chart { Deed, Entry }
import ./physics/cooling { Touches }
import ./physics/pour { Pour }
import ./simulation { are_the_same, fingerprint, ticks_per_survey }

const untouched = Wishes { is_pouring: false }

fn pouring(pour: Pour, is_kept_warm: Bool = false) -> Wishes {
  arrangement = Arrangement { is_kept_warm, lands_at: pour.lands_at }
  Wishes { height: pour.height, speed: pour.speed, arrangement }
}

fn seconds_of_moments(history: History) -> List<F64> {
  history.moments.map(moment => moment.story.seconds)
}

test "a moment is kept at the first survey of each half minute, until it slides off the strip" {
  set_time_limit(5m)
  capacity = 30
  var history = History(untouched, capacity: capacity), clock: List<F64> = [0.0]
  for taken in 1..=75 {
    history.advance(ticks_per_survey, untouched)
    clock.push(history.now.story.seconds)
    firsts = [0.0, 30.0, 60.0, 90.0, 120.0, 150.0].filter_map(due => {
      clock.find_where(seconds => seconds >= due)
    })

    expect seconds_of_moments(history)
      == firsts.filter(n => n >= taken - capacity).map(n => clock[n])
  }

  expect clock[75] > 120.0 and history.moments[0].story.seconds > 60.0
}

// Pouring and stirring are rare and brief, since the clock hardly moves while they last.
fn some_wishes(edit dice: random.Rng) -> (Wishes, Int) {
  is_rough = dice.below(5) == 0
  (height, lands_at) = (1 + dice.below(50), F32(dice.below(72)))
  wishes = Wishes {
    height,
    is_pouring: is_rough and dice.below(2) == 0,
    spoon_at: if is_rough { vec2(F32(dice.below(50) - 25), -60) } else { none },
    arrangement: Arrangement {
      touches: Touches {
        hand: if dice.below(2) == 0 { F32(dice.below(100)) } else { none },
        ice: if dice.below(2) == 0 { F32(dice.below(100)) } else { none },
      },
      is_kept_warm: dice.below(3) == 0,
      lands_at,
    },
  }

  (wishes, dice.below(if is_rough { 45 } else { 200 }))
}

// The model never goes back. It's a new glass, which gets just the handling that wasn't dropped.
test "however often she goes back, she has the glass that the kept handling alone would make" {
  set_time_limit(10m)
  var dice = random.new(each(1, 2, 3)), history = History(untouched), kept = List<Wishes>()
  for _ in 0..4 {
    enough = history.moments.size + 2
    while history.moments.size < enough {
      (wishes, ticks) = some_wishes(edit dice)
      history.advance(ticks, wishes)
      kept.grow_by(ticks, wishes)
      history.advance(50, wishes, looking_at: dice.below(history.moments.size))
    }

    index = history.moments.size - 1 - dice.below(3)
    history.go_on_from(index)
    kept.truncate(history.now.ticks)
    expect history.moments.size == index + 1
  }

  (last_wishes, _) = some_wishes(edit dice)
  history.advance(100, last_wishes)
  kept.grow_by(100, last_wishes)

  var model = Serving(untouched.pour()), entries = List<Entry>()
  for wishes in kept {
    if model.tick(wishes) is some(entry) { entries.push(entry) }
  }

  now = history.now
  expect are_the_same(now.simulation, model.simulation) and history.chart.entries == entries
  expect (now.jug, now.hand, now.ice, now.spoon) == (model.jug, model.hand, model.ice, model.spoon)
  expect now.arrangement == model.arrangement
  expect now.story == model.story and now.story.seconds > 60.0
}

test "she can go on from a moment at the very edge of the strip" {
  set_time_limit(5m)
  var history = History(untouched, capacity: 30)
  while history.moments[0].surveys_taken() != history.chart.slid_off
      or history.chart.slid_off == 0 {
    history.advance(ticks_per_survey, untouched)
  }

  history.go_on_from(0)
  expect history.chart.entries.is_empty() and history.stops().map(stop => stop.place) == [0, 0]
  history.advance(16 * ticks_per_survey, untouched)
  expect history.moments.map(moment => moment.story.clock()) == ["0:30", "1:01"]
}

fn deeds_of(history: History) -> List<List<Deed>> {
  history.chart.entries.map(entry => entry.deeds)
}

test "a stir that falls between two surveys is charted, unless it's gone back on" {
  var history = History(untouched)
  stirring = Wishes { ..untouched, spoon_at: vec2(0, -50) }
  history.advance(5, stirring)
  history.advance(2 * ticks_per_survey - 5, untouched)
  expect deeds_of(history) == [[:stir], []]

  history.advance(5, stirring)
  history.go_on_from(0)
  history.advance(ticks_per_survey, untouched)
  expect deeds_of(history) == [[]]
}

// She presses just before a survey, when the reading is furthest behind the drink.
test "Warmth rises with the fastest pour, and then stays through a stir" {
  set_time_limit(5m)
  pour = Pour { height: 1, speed: 35 }
  var history = History(pouring(pour))
  history.advance(each(0, 5 * ticks_per_survey - 1, 12 * ticks_per_survey - 1), pouring(pour))
  for survey in 0..30 {
    (reading, was_empty) = (history.now.story.degrees, history.now.jug.gone > 0.1)
    spoon_at = if survey > 24 { vec2(F32(survey % 2 * 30 - 15), -60) } else { none }
    history.advance(ticks_per_survey, Wishes { ..pouring(pour, is_kept_warm: true), spoon_at })
    expect history.now.story.degrees >= reading
    expect not was_empty or history.now.story.degrees == reading
  }

  expect history.now.jug.share == 0 and (history.now.story.degrees - 42.5).abs() < 0.02
}

fn coldest(serving: Serving) -> F32 {
  serving.simulation.snapshot().blend.degrees.min() else panic("there's no drink")
}

test "whenever she keeps a pour warm, no liquid is chilled, and the coffee brings all its heat" {
  set_time_limit(10m)
  var dice = random.new(each(1, 2, 3))
  pour =
    each(Pour {}, Pour { height: 1 + dice.below(50), speed: 35, lands_at: F32(dice.below(72)) })
  var serving = Serving(pour)
  for _ in 0..dice.below(6000 / pour.speed) { _ = serving.tick(pouring(pour)) }
  least = coldest(serving) - 0.1
  while serving.jug.gone < 0.5 {
    _ = serving.tick(pouring(pour, is_kept_warm: true))
    expect coldest(serving) >= least
  }

  expect (serving.story.degrees - 42.5).abs() < 0.1
}

// The figure comes from the program as it was before it had Keep warm.
test "a glass that's poured, iced, held and stirred, but never kept warm, is as it always was" {
  set_time_limit(10m)
  var serving = Serving(Pour {})
  for tick in 0..2400 {
    touches = Touches {
      ice: if 900 <= tick < 1500 { 60 } else { none },
      hand: if 1200 <= tick < 1800 { 40 } else { none },
    }

    _ = serving.tick(Wishes {
      arrangement: Arrangement { touches },
      spoon_at: if 1900 <= tick < 1930 { vec2(F32(tick - 1915), -60) } else { none },
    })
  }

  expect fingerprint(serving.simulation) == 1431303944751572498
}
