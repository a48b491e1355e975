import ./samples { densities_by }
import ./tracing

// A sharp step under `row`, in the columns from `left` up to `right`.
data Ledge { row: Int, weight: Int = 500, left: Int = 0, right: Int = columns }

fn densities_of(ledges: [Ledge]) -> Densities {
  densities_by(
    (x, y) => ledges.sum(one => one.weight * Int(y > one.row and one.left <= x < one.right))
  )
}

fn look_after(edit census: Census, elapsed_ms: Size, ledges: [Ledge]) -> List<Change> {
  densities = densities_of(ledges)
  census.survey(densities, tracing.find_seams(densities), elapsed_ms).map(event => event.change)
}

// Surveys a drink twenty seconds on, in which each step is under a row and has a width.
fn look(edit census: Census, ledges: [(Int, Int)]) -> List<Change> {
  look_after(edit census, 20_000, ledges.map(((row, width)) => Ledge { row, right: width }))
}

fn settled(ledges: [(Int, Int)]) -> Census {
  var census = Census()
  for _ in 0..4 { _ = look(edit census, ledges) }
  census
}

test "a step makes two layers once it has lasted a minute" {
  var census = Census()
  for _ in 0..3 {
    expect look(edit census, [(40, 72)]).is_empty()
    expect census.layer_count() == 0
  }

  expect look(edit census, [(40, 72)]) == [:birth]
  expect census.layer_count() == 2
  expect look(edit census, [(42, 72)]).is_empty()
}

test "a step that flickers or wanders is never counted" {
  var flickering = Census(), wandering = Census()
  for turn in 0..12 {
    expect look(edit flickering, [(40, if turn % 4 == 0 { 0 } else { 72 })]).is_empty()
    expect look(edit wandering, [(40 + 3 * turn, 72)]).is_empty()
  }
}

test "a step needs five sixths of the glass to be counted, and over half to stay so" {
  expect settled([(40, 59)]).layer_count() == 0
  var census = settled([(40, 60), (90, 72)])
  expect look(edit census, [(40, 37), (90, 72)]).is_empty()
  expect census.layer_count() == 3
  expect look(edit census, [(40, 36), (90, 72)]) == [:merger]
  expect census.layer_count() == 2
}

test "a layer merges away when its boundaries close in on each other" {
  var census = settled([(40, 72), (46, 72)])
  expect look(edit census, [(41, 72), (45, 72)]) == [:merger]
  expect census.layer_count() == 2
}

test "a step that comes and goes three rows from a boundary leaves it alone" {
  var census = settled([(40, 72)])
  passing = each(37, 43)
  for width in [72, 72, 72, 0, 0, 0, 0] {
    expect look(edit census, [(40, 72), (passing, width)]).is_empty()
    expect census.layer_count() == 2 and census.boundaries[0].depth == 40 * columns
  }
}

test "a boundary goes with its step as it sinks or rises" {
  (pace, width) = (each(1, 2, -1, -2), each(72, 37))
  var census = settled([(60, 72)])
  for turn in 1..=20 {
    row = 60 + pace * turn
    expect look(edit census, [(row, width)]).is_empty()
    expect census.layer_count() == 2 and census.boundaries[0].seam == List.filled(columns, row)
  }
}

test "a step beside one that goes has to earn its own count" {
  var census = settled([(40, 72)])
  other = (each(37, 43), 72)
  expect look(edit census, [(40, 37), other]).is_empty()
  expect look(edit census, [(40, 36), other]) == [:merger]
  for _ in 0..2 { expect look(edit census, [other]).is_empty() }
  expect look(edit census, [other]) == [:birth]
}

type Nudge = Int where -3 <= it <= 3
type Nudges = List<(Nudge, Nudge)> where it.size <= 6

test "births less mergers is always the number of counted boundaries" (nudges: Nudges) {
  set_time_limit(2m)
  var census = Census(), upper = 40, lower = 46, tally = 0
  for (one, other) in nudges {
    (upper, lower) = (upper + one, lower + other)
    densities = densities_by((_, y) => 500 * (Int(y > upper) + Int(y > lower)))
    seams: List<Seam> = [List.filled(columns, upper), List.filled(columns, lower)]
    tally += census.survey(densities, seams, 60_000)
      .sum(event => if event.change is :birth { 1 } else { -1 })
    expect tally == max(census.layer_count() - 1, 0)
  }
}

test "of two boundaries that meet, the steeper stays" {
  (upper, lower, row) = each((900, 300, 41), (300, 900, 45))
  var census = settled([(40, 72), (46, 72)])
  apart = [Ledge { row: 40, weight: upper }, Ledge { row: 46, weight: lower }]
  closer = [Ledge { row: 41, weight: upper }, Ledge { row: 45, weight: lower }]
  expect look_after(edit census, 2000, apart).is_empty()
  expect look_after(edit census, 2000, closer) == [:merger]
  expect census.layer_count() == 2 and census.boundaries[0].depth == row * columns
}

test "a boundary stays counted when its step tilts" {
  var census = settled([(40, 72)])
  tilted = List.filled_by(18, i => Ledge { row: 31 + i, left: 4 * i, right: 4 * i + 4 })
  expect look_after(edit census, 2000, tilted).is_empty() and census.layer_count() == 2
}

fn thick_step(top: Int, weights: [Int]) -> List<Ledge> {
  List.filled_by(weights.size, i => Ledge { row: top + 2 * i, weight: weights[i] })
}

test "a thick step is followed when it sinks just as its crest moves down it" {
  var census = settled([(41, 72)])
  expect look_after(edit census, 2000, thick_step(40, [200, 100, 100, 100])).is_empty()
  weights = each([100, 101, 100, 100], [100, 110, 120, 130])
  expect look_after(edit census, 2000, thick_step(41, weights)).is_empty()
}

// Pure milk is this much denser than pure coffee that's as warm.
const black_to_white = 16_000

// Surveys a drink that holds still for a minute.
fn watch_for_a_minute(edit census: Census, densities: Densities) -> List<Change> {
  var changes = List<Change>()
  for _ in 0..=3 {
    changes += census.survey(densities, tracing.find_seams(densities), 20_000)
      .map(event => event.change)
  }

  changes
}

test "coffee that fades evenly into milk is two layers over 20 rows, and none over the glass" {
  (top, depth, births, layers) = each((24, 20, 1, 2), (0, 135, 0, 0))
  var census = Census()
  densities = densities_by((_, y) => black_to_white * (y - top).clamp(0, depth) / depth)
  expect watch_for_a_minute(edit census, densities) == List.filled(births, Change.birth)
  expect census.layer_count() == layers
}

test "an even edge is counted if it's strong enough, or else shallow enough" {
  (per_row, depth, layers) = each((750, 20, 2), (749, 20, 0), (749, 14, 2), (749, 15, 0))
  var census = Census()
  _ = watch_for_a_minute(edit census, densities_by((_, y) => per_row * (y - 50).clamp(0, depth)))
  expect census.layer_count() == layers
}

type EdgeDepth = Int where 1 <= it <= 20
type MiddleRow = Int where 25 <= it <= 110
type Tilt = Int where -8 <= it <= 8
type BlendSlope = Int where 0 <= it <= 150

// An edge from coffee to milk, in a blend that gains `slope` with each row. It's `tilt` rows lower
// at the right wall than at the left, and either goes evenly or is steepest in its middle.
data Edge { middle: MiddleRow, tilt: Tilt, is_even: Bool, slope: BlendSlope }

fn Edge.densities(self, depth: Int) -> Densities {
  densities_by((x, y) => {
    down = F64(y - @middle) - F64(@tilt * x) / F64(columns)
    share = (down / F64(depth) + 0.5).clamp(0.0, 1.0)
    milk = if @is_even { share } else { share * share * (3.0 - 2.0 * share) }
    (F64(black_to_white) * milk).to_int_clamped() + @slope * y
  })
}

test "black on white is one boundary, however its edge spreads or sharpens within 20 rows" (
  edge: Edge,
  from: EdgeDepth,
  to: EdgeDepth,
) {
  set_time_limit(5m)
  var census = Census()
  expect watch_for_a_minute(edit census, edge.densities(from)) == [:birth]
  for change in 0..=(to - from).abs() {
    densities = edge.densities(if from < to { from + change } else { from - change })
    expect census.survey(densities, tracing.find_seams(densities), 20_000).is_empty()
    expect census.layer_count() == 2
  }
}

// Any higher, and a ripple would be a step by itself.
type RippleHeight = Int where 0 <= it <= 60

test "a deep edge earns its count in a minute, wherever it's steepest from one survey to the next" (
  ripples: [(RippleHeight, u8); 4],
) {
  set_time_limit(2m)
  var census = Census()
  for (height, shift) in ripples {
    densities = densities_by((_, y) => {
      800 * (y - 40).clamp(0, 20) + (F64(height) * (F64(y + shift) / 2.0).sin()).to_int_clamped()
    })

    _ = census.survey(densities, tracing.find_seams(densities), 20_000)
  }

  expect census.layer_count() == 2
}

test "a second crest of a thick step is never born as a boundary" {
  var census = settled([(46, 72)])
  for _ in 0..6 {
    expect look_after(edit census, 20_000, thick_step(40, [900, 300, 300, 800])).is_empty()
  }

  expect census.layer_count() == 2
}

type Weight = Int where 100 <= it <= 2000
type Margin = Int where 0 <= it <= 30
type Gap = Int where 5 <= it <= 9
type NearbyRow = Int where 35 <= it <= 54
type Passers = List<(NearbyRow, Weight, Margin, Margin)> where it.size <= 3
type Visits = List<Passers> where it.size <= 3

test "no steps that pass by can end or move two boundaries that stand apart" (
  gap: Gap,
  visits: Visits,
) {
  set_time_limit(5m)
  var census = settled([(40, 72), (40 + gap, 72)])
  for passers in visits {
    var ledges: List<Ledge> = [Ledge { row: 40 }, Ledge { row: 40 + gap }]
    for (row, weight, left, right) in passers {
      // One in the very next row would be a part of the boundary's own step.
      if (row - 40).abs() > 1 and (row - 40 - gap).abs() > 1 {
        ledges.push(Ledge { row, weight, left, right: columns - right })
      }
    }

    // Enough of them in a row make a blend, and then a boundary's step isn't there any more.
    densities = densities_of(ledges)
    lines: List<Seam> = [List.filled(columns, 40), List.filled(columns, 40 + gap)]
    if lines.any(line => breadth_with_scraps(densities, line) < columns) { return }

    // They can also fill the gap, and then the two don't stand apart any more.
    is_filled = share_a_step(densities, lines[0], lines[1])
    expect look_after(edit census, 15_000, ledges) == List.filled(Int(is_filled), Change.merger)
    if is_filled { return }

    expect census.boundaries.filter(one => one.is_counted()).map(one => one.seam) == lines
  }
}

type Drift = Int where -1 <= it <= 1
type InnerRow = Int where 41 <= it <= 46
type Shapes = List<(Drift, [Weight; 4])> where it.size <= 3

test "a thick step is one boundary, whichever part of it is steepest" (
  start: InnerRow,
  shapes: Shapes,
) {
  set_time_limit(5m)
  var census = settled([(start, 72)]), top = 40
  for (drift, weights) in shapes {
    top += drift
    ledges = thick_step(top, weights.map(weight => Int(weight)))
    for _ in 0..2 { expect look_after(edit census, 60_000, ledges).is_empty() }
    expect census.layer_count() == 2
  }
}

test "a passing step doesn't draw a line off the flank of its own step, and into a neighbor" {
  var census = settled([(40, 72), (46, 72)])

  // The upper step's crest has risen to row 37, and its foot is still under the line.
  risen = List.filled_by(4, i => Ledge { row: 36 + i, weight: 400 - 100 * i })
  expect look_after(edit census, 2000, risen + [Ledge { row: 42 }, Ledge { row: 46 }]).is_empty()
  expect census.boundaries.map(one => one.depth) == [39 * columns, 46 * columns]
}

test "a step that has broken up into scraps has gone, though they cover most of its line" {
  var census = settled([(40, 72)])
  scraps = List.filled_by(12, i => Ledge { row: 39 + i % 3, left: 6 * i, right: 6 * i + 4 })
  expect look_after(edit census, 2000, scraps) == [:merger] and census.layer_count() == 0
}

type ScrapWidth = Int where 1 <= it <= 7
type Scraps = List<(ScrapWidth, Drift, Weight)> where 1 <= it.size <= 4

test "no row of scraps makes a layer, or keeps one" (pattern: Scraps) {
  set_time_limit(5m)
  var scraps = List<Ledge>(), left = 0
  while left < columns {
    (width, drift, weight) = pattern[scraps.size % pattern.size]
    scraps.push(Ledge { row: 40 + drift, weight, left, right: left + width })
    left += width + 1
  }

  var census = settled([(40, 72)])
  expect look_after(edit census, 2000, scraps) == [:merger]
  for _ in 0..2 { expect look_after(edit census, 60_000, scraps).is_empty() }
}

// Counts a step at row 40 and a weak one `gap` rows from it. Then the weak one closes in from the
// left wall, a row at a time, until the two lie together in `joined` columns, and the rest fades.
fn join_and_fade(edit census: Census, gap: Int, joined: Int) -> List<Change> {
  var changes = List<Change>()
  for closed in 0..=gap.abs() {
    weak = List.filled_by(columns, x => {
      apart = (x + 1 - joined).clamp(gap.abs() - closed, gap.abs())
      Ledge {
        row: if gap > 0 { 40 + apart } else { 40 - apart },
        weight: 200,
        left: x,
        right: x + 1,
      }
    })

    changes += look_after(edit census, 2000, weak + [Ledge { row: 40 }])
  }

  changes + look_after(edit census, 2000, [Ledge { row: 40 }])
}

test "a boundary isn't kept by its neighbor's step once its own has gone" {
  var census = settled([(40, 72), (54, 72)])
  expect join_and_fade(edit census, 14, 38) == [:merger]
  expect census.layer_count() == 2
}

type WideGap = Int where 5 <= it <= 20
type Joined = Int where 0 <= it <= columns

test "a drink that's left with one step has two layers, however the other went" (
  gap: WideGap,
  is_above: Bool,
  joined: Joined,
) {
  set_time_limit(5m)
  offset = if is_above { -gap } else { gap }
  var census = settled([(40, 72), (40 + offset, 72)])
  expect join_and_fade(edit census, offset, joined) == [:merger]
  expect census.layer_count() == 2
}

// The density rises evenly from under `top` to under `bottom`, in the columns up to `right`.
fn filling(top: Int, bottom: Int, right: Int = columns) -> List<Ledge> {
  List.filled_by(bottom - top - 1, i => Ledge { row: top + 1 + i, weight: 500, right })
}

test "two boundaries merge when the gap between them fills, and the steeper stays" {
  (upper, lower, row) = each((600, 500, 40), (500, 600, 45))
  var census = settled([(40, 72), (45, 72)])
  apart = [Ledge { row: 40, weight: upper }, Ledge { row: 45, weight: lower }]
  expect look_after(edit census, 2000, apart).is_empty()
  expect look_after(edit census, 2000, filling(40, 45, right: 36) + apart).is_empty()
  expect look_after(edit census, 2000, filling(40, 45, right: 37) + apart) == [:merger]
  expect census.layer_count() == 2 and (census.boundaries[0].depth - row * columns).abs() <= columns
}

test "two boundaries merge when faint steps fill the gap between them" {
  var census = settled([(40, 72), (46, 72)])
  faint = [Ledge { row: 42, weight: 100 }, Ledge { row: 44, weight: 100 }]
  expect look_after(edit census, 2000, faint + [Ledge { row: 40 }, Ledge { row: 46 }]) == [:merger]
}

// A gap is summed over the columns, as a depth is, so this is four and a half rows.
const hovering = 9 * columns / 2

// Surveys a steep step under row 40, and a weaker one that's `gap` below it. The gap is filled in
// so many columns. The lines are proposed as they are, since the tracer might round them.
fn look_at_pair(edit census: Census, elapsed_ms: Size, gap: Int, filled: Int = 0) -> List<Change> {
  line: Seam = List.filled_by(columns, x => Row((40 * columns + gap + x) / columns))
  densities = densities_by((x, y) => {
    (top, bottom) = (min(40, line[x]), max(40, line[x]))
    between = if x < filled { (y - top - 1).clamp(0, bottom - top - 1) } else { 0 }
    900 * Int(y > 40) + 500 * Int(y > line[x]) + 100 * between
  })

  census.survey(densities, [List.filled(columns, 40), line], elapsed_ms).map(event => event.change)
}

fn watch_pair(edit census: Census, minutes: Int, gap: Int, filled: Int = 0) -> List<Change> {
  var changes = List<Change>()
  for _ in 0..=3 * minutes {
    changes += look_at_pair(edit census, 20_000, gap, filled: filled)
  }

  changes
}

test "two steps that have met and then hover are one boundary, until they part" {
  var census = Census()
  expect watch_pair(edit census, 1, hovering) == [:birth, :birth]
  expect look_at_pair(edit census, 2000, 4 * columns) == [:merger]
  expect watch_pair(edit census, 3, hovering).is_empty()
  for _ in 0..3 {
    expect look_at_pair(edit census, 20_000, 7 * columns).is_empty()
  }

  expect look_at_pair(edit census, 20_000, 7 * columns) == [:birth]
}

// These lie on each side of four and five rows, and of a quarter and a half of the columns.
type Distance = Int where it is 288 | 289 | 324 | 360 | 361 | 432
type Filled = Int where it is 0 | 18 | 19 | 36 | 37
type Stay = Int where 1 <= it <= 3
type Stays = List<(Distance, Filled, Stay)> where it.size <= 5

test "the births and mergers of a step beside another agree with a plain model" (stays: Stays) {
  set_time_limit(5m)
  var census = settled([(40, 72), (46, 72)]), sightings = 3, have_met = false
  for (gap, filled, surveys) in stays {
    for _ in 0..surveys {
      // The surveys are half a minute apart, so a step is counted from its third in a row.
      was_counted = sightings >= 3
      is_apart = if have_met and not was_counted {
        gap > 360 and filled <= 18
      } else {
        gap > 288 and filled <= 36
      }

      sightings = if is_apart { sightings + 1 } else { 0 }
      has_merged = was_counted and not is_apart
      have_met = have_met or has_merged
      expected: List<Change> = if has_merged {
        [:merger]
      } else if sightings == 3 {
        [:birth]
      } else {
        []
      }

      expect look_at_pair(edit census, 30_000, gap, filled: filled) == expected
    }
  }
}

type Meeting = closing_in | joining | filling_up

// Leaves one boundary at row 40, which has met another.
fn after_meeting(meeting: Meeting) -> Census {
  var census = settled([(40, 72), (if meeting is :joining { 54 } else { 46 }, 72)])
  changes = match meeting {
    :closing_in =>
      look_at_pair(edit census, 2000, 6 * columns) + look_at_pair(edit census, 2000, 4 * columns)
    :joining => join_and_fade(edit census, 14, 38)
    :filling_up => look_at_pair(edit census, 2000, 6 * columns)
      + look_at_pair(edit census, 2000, 6 * columns, filled: 72)
  }

  expect changes == [:merger]
  census
}

test "a boundary that has met another in any way keeps newcomers further off, above and below" {
  set_time_limit(2m)
  var census = after_meeting(each(:closing_in, :joining, :filling_up))
  side = each(1, -1)
  expect watch_pair(edit census, 1, side * 5 * columns).is_empty()
  expect watch_pair(edit census, 1, side * 7 * columns, filled: 19).is_empty()
  expect watch_pair(edit census, 1, side * (5 * columns + 1), filled: 18) == [:birth]
}

test "a thin layer is still born beside any other boundary" {
  // One at row 40 has lost a neighbor without meeting it, while two others met elsewhere.
  var census = settled([(40, 72), (46, 72), (90, 72), (96, 72)])
  expect look(edit census, [(40, 72), (91, 72), (95, 72)]) == [:merger, :merger]
  stays: List<(Int, Int)> = [(40, 72), (45, 72), (91, 72), (96, 72)]
  for _ in 0..3 { expect look(edit census, stays).is_empty() }
  expect look(edit census, stays) == [:birth] and census.boundaries[1].depth == 45 * columns
}

test "newcomers are kept further off wherever that boundary goes, but only while it's counted" {
  var census = after_meeting(:closing_in)
  for row in 41..50 {
    expect look(edit census, [(row, 72), (row + 5, 72)]).is_empty()
  }

  expect look(edit census, []) == [:merger]
  for _ in 0..3 { expect look(edit census, [(49, 72), (54, 72)]).is_empty() }
  expect look(edit census, [(49, 72), (54, 72)]) == [:birth, :birth]
}

test "a boundary that meets two at once makes both keep newcomers further off" {
  weights = each([900, 300, 600], [900, 600, 300], [300, 600, 900])
  var census = settled([(39, 72), (44, 72), (49, 72)])
  apart = List.filled_by(3, i => Ledge { row: 39 + 5 * i, weight: weights[i] })
  closer = List.filled_by(3, i => Ledge { row: 40 + 4 * i, weight: weights[i] })
  expect look_after(edit census, 2000, apart).is_empty()
  expect look_after(edit census, 2000, closer) == [:merger]
  for _ in 0..5 {
    expect look(edit census, [(35, 72), (40, 72), (48, 72), (53, 72)]).is_empty()
  }
}
