import ./samples {
  Edge, Ledge, Sample, black_to_white, densities_by, drink_of, filling, pair, thick_step, traced,
}
import ./surveying { after_meeting, join_and_fade, look, settled, watch }

test "a step makes two layers once it has lasted a minute" {
  var census = Census()
  for _ in 0..3 {
    expect look(edit census, drink_of([Ledge(40)])).is_empty()
    expect census.layer_count() == 0
  }

  expect look(edit census, drink_of([Ledge(40)])) == [:birth]
  expect census.layer_count() == 2
  expect look(edit census, drink_of([Ledge(42)])).is_empty()
}

test "a step that flickers or wanders is never counted" {
  var flickering = Census(), wandering = Census()
  for turn in 0..12 {
    expect look(edit flickering, drink_of([Ledge(40, right: if turn % 4 == 0 { 0 } else { 72 })]))
      .is_empty()
    expect look(edit wandering, drink_of([Ledge(40 + 3 * turn)])).is_empty()
  }
}

test "a step needs five sixths of the glass to be counted, and over half to stay so" {
  expect settled([Ledge(40, right: 59)]).layer_count() == 0
  var census = settled([Ledge(40, right: 60), Ledge(90)])
  expect look(edit census, drink_of([Ledge(40, right: 37), Ledge(90)])).is_empty()
  expect census.layer_count() == 3
  expect look(edit census, drink_of([Ledge(40, right: 36), Ledge(90)])) == [:merger]
  expect census.layer_count() == 2
}

test "a layer merges away when its boundaries close in on each other" {
  var census = settled([Ledge(40), Ledge(46)])
  expect look(edit census, drink_of([Ledge(41), Ledge(45)])) == [:merger]
  expect census.layer_count() == 2
}

test "a step that comes and goes three rows from a boundary leaves it alone" {
  var census = settled([Ledge(40)])
  passing = each(37, 43)
  for width in [72, 72, 72, 0, 0, 0, 0] {
    expect look(edit census, drink_of([Ledge(40), Ledge(passing, right: width)])).is_empty()
    expect census.layer_count() == 2 and census.boundaries[0].depth == 40 * columns
  }
}

test "a boundary goes with its step as it sinks or rises" {
  (pace, width) = (each(1, 2, -1, -2), each(72, 37))
  var census = settled([Ledge(60)])
  for turn in 1..=20 {
    row = 60 + pace * turn
    expect look(edit census, drink_of([Ledge(row, right: width)])).is_empty()
    expect census.layer_count() == 2 and census.boundaries[0].seam == List.filled(columns, row)
  }
}

test "a step beside one that goes has to earn its own count" {
  var census = settled([Ledge(40)])
  other = Ledge(each(37, 43))
  expect look(edit census, drink_of([Ledge(40, right: 37), other])).is_empty()
  expect look(edit census, drink_of([Ledge(40, right: 36), other])) == [:merger]
  for _ in 0..2 { expect look(edit census, drink_of([other])).is_empty() }
  expect look(edit census, drink_of([other])) == [:birth]
}

type Nudge = Int where -3 <= it <= 3
type Nudges = List<(Nudge, Nudge)> where it.size <= 6

test "births less mergers is always the number of counted boundaries" (nudges: Nudges) {
  set_time_limit(2m)
  var census = Census(), upper = 40, lower = 46, tally = 0
  for (one, other) in nudges {
    (upper, lower) = (upper + one, lower + other)
    densities = densities_by((_, y) => 500 * (Int(y > upper) + Int(y > lower)))
    seams: List<Seam> = [List.filled(columns, upper), List.filled(columns, lower)]
    tally += look(edit census, Sample { densities, proposed: seams }, after_ms: 60_000)
      .sum(change => if change is :birth { 1 } else { -1 })
    expect tally == max(census.layer_count() - 1, 0)
  }
}

test "of two boundaries that meet, the steeper stays" {
  (upper, lower, row) = each((900, 300, 41), (300, 900, 45))
  var census = settled([Ledge(40), Ledge(46)])
  apart = [Ledge(40, weight: upper), Ledge(46, weight: lower)]
  closer = [Ledge(41, weight: upper), Ledge(45, weight: lower)]
  expect look(edit census, drink_of(apart), after_ms: 2000).is_empty()
  expect look(edit census, drink_of(closer), after_ms: 2000) == [:merger]
  expect census.layer_count() == 2 and census.boundaries[0].depth == row * columns
}

test "a boundary stays counted when its step tilts" {
  var census = settled([Ledge(40)])
  tilted = List.filled_by(18, i => Ledge(31 + i, left: 4 * i, right: 4 * i + 4))
  expect look(edit census, drink_of(tilted), after_ms: 2000).is_empty()
    and census.layer_count() == 2
}

test "a thick step is followed when it sinks just as its crest moves down it" {
  var census = settled([Ledge(41)])
  expect look(edit census, drink_of(thick_step(40, [200, 100, 100, 100])), after_ms: 2000)
    .is_empty()
  weights = each([100, 101, 100, 100], [100, 110, 120, 130])
  expect look(edit census, drink_of(thick_step(41, weights)), after_ms: 2000).is_empty()
}

test "coffee that fades evenly into milk is two layers over 20 rows, and none over the glass" {
  (top, depth, births, layers) = each((24, 20, 1, 2), (0, 135, 0, 0))
  var census = Census()
  densities = densities_by((_, y) => black_to_white * (y - top).clamp(0, depth) / depth)
  expect watch(edit census, traced(densities)) == List.filled(births, Change.birth)
  expect census.layer_count() == layers
}

test "an even edge is counted if it's strong enough, or else shallow enough" {
  (per_row, depth, layers) = each((750, 20, 2), (749, 20, 0), (749, 14, 2), (749, 15, 0))
  var census = Census()
  _ = watch(edit census, traced(densities_by((_, y) => per_row * (y - 50).clamp(0, depth))))
  expect census.layer_count() == layers
}

type EdgeDepth = Int where 1 <= it <= 20

test "black on white is one boundary, however its edge spreads or sharpens within 20 rows" (
  edge: Edge,
  from: EdgeDepth,
  to: EdgeDepth,
) {
  set_time_limit(5m)
  var census = Census()
  expect watch(edit census, traced(edge.densities(from))) == [:birth]
  for change in 0..=(to - from).abs() {
    densities = edge.densities(if from < to { from + change } else { from - change })
    expect look(edit census, traced(densities)).is_empty()
    expect census.layer_count() == 2
  }
}

// Any higher, and a ripple would be a step by itself.
type RippleHeight = Int where 0 <= it <= 60

test "a deep edge earns its count in a minute, wherever it's steepest from one survey to the next" (
  ripples: [(RippleHeight, u8); 4],
) {
  set_time_limit(2m)
  var census = Census()
  for (height, shift) in ripples {
    densities = densities_by((_, y) => {
      800 * (y - 40).clamp(0, 20) + (F64(height) * (F64(y + shift) / 2.0).sin()).to_int_clamped()
    })

    _ = look(edit census, traced(densities))
  }

  expect census.layer_count() == 2
}

test "a second crest of a thick step is never born as a boundary" {
  var census = settled([Ledge(46)])
  for _ in 0..6 {
    expect look(edit census, drink_of(thick_step(40, [900, 300, 300, 800]))).is_empty()
  }

  expect census.layer_count() == 2
}

type Weight = Int where 100 <= it <= 2000
type Margin = Int where 0 <= it <= 30
type Gap = Int where 5 <= it <= 9
type NearbyRow = Int where 35 <= it <= 54
type Passers = List<(NearbyRow, Weight, Margin, Margin)> where it.size <= 3
type Visits = List<Passers> where it.size <= 3

test "no steps that pass by can end or move two boundaries that stand apart" (
  gap: Gap,
  visits: Visits,
) {
  set_time_limit(5m)
  var census = settled([Ledge(40), Ledge(40 + gap)])
  for passers in visits {
    var ledges: List<Ledge> = [Ledge(40), Ledge(40 + gap)]
    for (row, weight, left, right) in passers {
      // One in the very next row would be a part of the boundary's own step.
      if (row - 40).abs() > 1 and (row - 40 - gap).abs() > 1 {
        ledges.push(Ledge(row, weight: weight, left: left, right: columns - right))
      }
    }

    // Enough of them in a row make a blend, and then a boundary's step isn't there any more.
    drink = drink_of(ledges)
    lines: List<Seam> = [List.filled(columns, 40), List.filled(columns, 40 + gap)]
    if lines.any(line => breadth_with_scraps(drink.densities, line) < columns) { return }

    // They can also fill the gap, and then the two don't stand apart any more.
    is_filled = share_a_step(drink.densities, lines[0], lines[1])
    expect look(edit census, drink, after_ms: 15_000) == List.filled(Int(is_filled), Change.merger)
    if is_filled { return }

    expect census.boundaries.filter(one => one.is_counted()).map(one => one.seam) == lines
  }
}

type Drift = Int where -1 <= it <= 1
type InnerRow = Int where 41 <= it <= 46
type Shapes = List<(Drift, [Weight; 4])> where it.size <= 3

test "a thick step is one boundary, whichever part of it is steepest" (
  start: InnerRow,
  shapes: Shapes,
) {
  set_time_limit(5m)
  var census = settled([Ledge(start)]), top = 40
  for (drift, weights) in shapes {
    top += drift
    ledges = thick_step(top, weights.map(weight => Int(weight)))
    for _ in 0..2 {
      expect look(edit census, drink_of(ledges), after_ms: 60_000).is_empty()
    }

    expect census.layer_count() == 2
  }
}

test "a passing step doesn't draw a line off the flank of its own step, and into a neighbor" {
  var census = settled([Ledge(40), Ledge(46)])

  // The upper step's crest has risen to row 37, and its foot is still under the line.
  risen = List.filled_by(4, i => Ledge(36 + i, weight: 400 - 100 * i))
  expect look(edit census, drink_of(risen + [Ledge(42), Ledge(46)]), after_ms: 2000).is_empty()
  expect census.boundaries.map(one => one.depth) == [39 * columns, 46 * columns]
}

test "a step that has broken up into scraps has gone, though they cover most of its line" {
  var census = settled([Ledge(40)])
  scraps = List.filled_by(12, i => Ledge(39 + i % 3, left: 6 * i, right: 6 * i + 4))
  expect look(edit census, drink_of(scraps), after_ms: 2000) == [:merger]
    and census.layer_count() == 0
}

type ScrapWidth = Int where 1 <= it <= 7
type Scraps = List<(ScrapWidth, Drift, Weight)> where 1 <= it.size <= 4

test "no row of scraps makes a layer, or keeps one" (pattern: Scraps) {
  set_time_limit(5m)
  var scraps = List<Ledge>(), left = 0
  while left < columns {
    (width, drift, weight) = pattern[scraps.size % pattern.size]
    scraps.push(Ledge(40 + drift, weight: weight, left: left, right: left + width))
    left += width + 1
  }

  var census = settled([Ledge(40)])
  expect look(edit census, drink_of(scraps), after_ms: 2000) == [:merger]
  for _ in 0..2 {
    expect look(edit census, drink_of(scraps), after_ms: 60_000).is_empty()
  }
}

test "a boundary isn't kept by its neighbor's step once its own has gone" {
  var census = settled([Ledge(40), Ledge(54)])
  expect join_and_fade(edit census, 14, 38) == [:merger]
  expect census.layer_count() == 2
}

type WideGap = Int where 5 <= it <= 20
type Joined = Int where 0 <= it <= columns

test "a drink that's left with one step has two layers, however the other went" (
  gap: WideGap,
  is_above: Bool,
  joined: Joined,
) {
  set_time_limit(5m)
  offset = if is_above { -gap } else { gap }
  var census = settled([Ledge(40), Ledge(40 + offset)])
  expect join_and_fade(edit census, offset, joined) == [:merger]
  expect census.layer_count() == 2
}

test "two boundaries merge when the gap between them fills, and the steeper stays" {
  (upper, lower, row) = each((600, 500, 40), (500, 600, 45))
  var census = settled([Ledge(40), Ledge(45)])
  apart = [Ledge(40, weight: upper), Ledge(45, weight: lower)]
  expect look(edit census, drink_of(apart), after_ms: 2000).is_empty()
  expect look(edit census, drink_of(filling(40, 45, right: 36) + apart), after_ms: 2000).is_empty()
  expect look(edit census, drink_of(filling(40, 45, right: 37) + apart), after_ms: 2000)
    == [:merger]
  expect census.layer_count() == 2 and (census.boundaries[0].depth - row * columns).abs() <= columns
}

test "two boundaries merge when faint steps fill the gap between them" {
  var census = settled([Ledge(40), Ledge(46)])
  faint = [Ledge(42, weight: 100), Ledge(44, weight: 100)]
  expect look(edit census, drink_of(faint + [Ledge(40), Ledge(46)]), after_ms: 2000) == [:merger]
}

// As a pair's gap, this is four and a half rows.
const hovering = 9 * columns / 2

test "two steps that have met and then hover are one boundary, until they part" {
  var census = Census()
  expect watch(edit census, pair(hovering)) == [:birth, :birth]
  expect look(edit census, pair(4 * columns), after_ms: 2000) == [:merger]
  expect watch(edit census, pair(hovering), minutes: 3).is_empty()
  for _ in 0..3 { expect look(edit census, pair(7 * columns)).is_empty() }

  expect look(edit census, pair(7 * columns)) == [:birth]
}

// These lie on each side of four and five rows, and of a quarter and a half of the columns.
type Distance = Int where it is 288 | 289 | 324 | 360 | 361 | 432
type Filled = Int where it is 0 | 18 | 19 | 36 | 37
type Stay = Int where 1 <= it <= 3
type Stays = List<(Distance, Filled, Stay)> where it.size <= 5

test "the births and mergers of a step beside another agree with a plain model" (stays: Stays) {
  set_time_limit(5m)
  var census = settled([Ledge(40), Ledge(46)]), sightings = 3, have_met = false
  for (gap, filled, surveys) in stays {
    for _ in 0..surveys {
      // The surveys are half a minute apart, so a step is counted from its third in a row.
      was_counted = sightings >= 3
      is_apart = if have_met and not was_counted {
        gap > 360 and filled <= 18
      } else {
        gap > 288 and filled <= 36
      }

      sightings = if is_apart { sightings + 1 } else { 0 }
      has_merged = was_counted and not is_apart
      have_met = have_met or has_merged
      expected: List<Change> = if has_merged {
        [:merger]
      } else if sightings == 3 {
        [:birth]
      } else {
        []
      }

      expect look(edit census, pair(gap, filled: filled), after_ms: 30_000) == expected
    }
  }
}

test "a boundary that has met another in any way keeps newcomers further off, above and below" {
  set_time_limit(2m)
  var census = after_meeting(each(:closing_in, :joining, :filling_up))
  side = each(1, -1)
  expect watch(edit census, pair(side * 5 * columns)).is_empty()
  expect watch(edit census, pair(side * 7 * columns, filled: 19)).is_empty()
  expect watch(edit census, pair(side * (5 * columns + 1), filled: 18)) == [:birth]
}

test "a thin layer is still born beside any other boundary" {
  // One at row 40 has lost a neighbor without meeting it, while two others met elsewhere.
  var census = settled([Ledge(40), Ledge(46), Ledge(90), Ledge(96)])
  expect look(edit census, drink_of([Ledge(40), Ledge(91), Ledge(95)])) == [:merger, :merger]
  stays = [Ledge(40), Ledge(45), Ledge(91), Ledge(96)]
  for _ in 0..3 { expect look(edit census, drink_of(stays)).is_empty() }
  expect look(edit census, drink_of(stays)) == [:birth]
    and census.boundaries[1].depth == 45 * columns
}

test "newcomers are kept further off wherever that boundary goes, but only while it's counted" {
  var census = after_meeting(:closing_in)
  for row in 41..50 {
    expect look(edit census, drink_of([Ledge(row), Ledge(row + 5)])).is_empty()
  }

  expect look(edit census, drink_of([])) == [:merger]
  for _ in 0..3 {
    expect look(edit census, drink_of([Ledge(49), Ledge(54)])).is_empty()
  }

  expect look(edit census, drink_of([Ledge(49), Ledge(54)])) == [:birth, :birth]
}

test "a boundary that meets two at once makes both keep newcomers further off" {
  weights = each([900, 300, 600], [900, 600, 300], [300, 600, 900])
  var census = settled([Ledge(39), Ledge(44), Ledge(49)])
  apart = List.filled_by(3, i => Ledge(39 + 5 * i, weight: weights[i]))
  closer = List.filled_by(3, i => Ledge(40 + 4 * i, weight: weights[i]))
  expect look(edit census, drink_of(apart), after_ms: 2000).is_empty()
  expect look(edit census, drink_of(closer), after_ms: 2000) == [:merger]
  for _ in 0..5 {
    expect look(edit census, drink_of([Ledge(35), Ledge(40), Ledge(48), Ledge(53)])).is_empty()
  }
}
