import shading { vec2 }
import ./layers/census { Boundary }
import ./layers/steps { share_a_step, breadth_without_scraps, breadth_apart }
import ./physics/drink { floated }
import ./physics/grid { corner_at }
import ./physics/latte { at_rest, hurry_the_milk, undo_cooling }
import ./physics/pour { Pour }
import ./physics/stir { Stir }

// A glass is watched for so many of a visitor's seconds, or until its own clock says so many.
type Spell = for_seconds(Int) | until_clock(Int)

// These are changes to the physics, which show what the layers need.
type Meddling = cooling_undone | milk_hurried

// Runs the glass, and returns its surveys. The handling only begins after `idle_ticks`.
fn watch(
  edit simulation: Simulation,
  spell: Spell,
  handling: Handling = Handling {},
  idle_ticks: Int = 0,
  meddling: Meddling? = none,
) -> List<Survey> {
  var surveys = List<Survey>(), ticks = 0
  while not spell.is_over(ticks, simulation) {
    for _ in 0..ticks_per_survey {
      began = simulation.latte.seconds
      simulation.tick(if ticks < idle_ticks { Handling {} } else { handling })
      ticks += 1
      seconds = F32(simulation.latte.seconds - began)
      if meddling == :cooling_undone { undo_cooling(edit simulation.latte, seconds) }
      if meddling == :milk_hurried { hurry_the_milk(edit simulation.latte, seconds) }
    }

    surveys.push(checked_survey(edit simulation))
  }

  surveys
}

fn Spell.is_over(self, ticks: Int, simulation: Simulation) -> Bool {
  match self {
    :for_seconds(seconds) => ticks >= 60 * seconds
    :until_clock(seconds) => simulation.latte.seconds >= F64(seconds)
  }
}

// Expects a merger for each counted boundary that ends, and that it has gone or met another.
fn checked_survey(edit simulation: Simulation) -> Survey {
  // A step can't be called lasting on the strength of a few looks.
  expect simulation.latte.seconds * 1000.0 - F64(simulation.surveyed_at_ms) < 2200.0

  before = simulation.census.boundaries.filter(one => one.is_counted())
  densities_before = simulation.census.densities
  survey = simulation.survey()
  after = simulation.census.boundaries.filter(one => one.is_counted())
  kept = after.filter(one => is_within(2, one, before))
  ended = before.filter(one => not is_within(2, one, after))
  expect survey.happenings.count(one => one.change is :merger) == ended.size
  expect survey.happenings.count(one => one.change is :birth) == after.size - kept.size

  for one in ended {
    weights = Blend.of(simulation.latte.drink.cells).weights()
    densities = weights.map(weight => i32((weight * 100).to_int_clamped()))

    // Two meet at four rows, and this one may have moved two to get there.
    if 2 * breadth_without_scraps(densities, one.seam) <= columns or is_within(6, one, kept) {
      continue
    }

    // Or else it has run into another's step, and has too little of its own or no gap between.
    moved = tracing.retrace(densities_before, densities, one.seam)
    expect kept.any(other => {
      2 * breadth_apart(densities, moved, other.seam) <= columns
        or share_a_step(densities, moved, other.seam)
    })
  }

  survey
}

fn is_within(row_count: Int, boundary: Boundary, others: [Boundary]) -> Bool {
  others.any(other => (other.depth - boundary.depth).abs() <= row_count * columns)
}

// What the clock read at each birth, or at each merger.
fn times_of(change: Change, surveys: [Survey]) -> List<Int> {
  surveys.flat_map(seen => {
    seen.happenings.filter(one => one.change == change).map(_ => seen.seconds.to_int_clamped())
  })
}

fn usual_blend() -> Simulation {
  var simulation = start()
  _ = watch(edit simulation, :for_seconds(12), handling: Handling { pour: Pour {} })
  simulation
}

// Leaves a fresh glass for so many ticks, and then pours. Returns each survey up to `seconds`.
fn pour_after(ticks: Int, pour: Pour, seconds: Int) -> List<Survey> {
  var simulation = start()
  watch(edit simulation, :until_clock(seconds), handling: Handling { pour }, idle_ticks: ticks)
}

test "the usual pour leaves a smooth blend, which breaks into layers as it cools" {
  set_time_limit(5m)
  var simulation = start()
  expect watch(edit simulation, :for_seconds(12), handling: Handling { pour: Pour {} })
    .all(seen => seen.layer_count == 0)
  blend = simulation.survey().profile
  expect blend[5] > blend[45] > blend[85] > blend[125]
  for row in 2..rows {
    expect (blend[row] - 2 * blend[row - 1] + blend[row - 2]).abs() < 0.02
  }

  _ = watch(edit simulation, :for_seconds(24))
  expect simulation.survey().layer_count >= 4
}

test "a gentle pour makes two layers, and stirring merges them" {
  set_time_limit(5m)
  var simulation = start()
  _ = watch(edit simulation, :for_seconds(22), handling: Handling {
    pour: Pour { height: 1, speed: 10 },
  })

  expect simulation.survey().layer_count == 2

  // A spoon just under the edge only dents it, but one that's up in the coffee tears it.
  var dented = simulation.duplicate()
  under = Stir { at: vec2(15, -100), velocity: vec2(0, 120) }
  expect watch(edit dented, :for_seconds(3), handling: Handling { stir: under })
    .all(seen => seen.layer_count == 2)
  surveys = watch(edit simulation, :for_seconds(3), handling: Handling {
    stir: Stir { ..under, at: vec2(15, -110) },
  })

  expect surveys.flat_map(seen => seen.happenings.map(one => one.change)) == [:merger]
  expect simulation.survey().layer_count == 0
}

// The cooling ripples the edge, so that it's steepest now in one row and now in another.
test "a drink with an even edge of 20 rows is counted as soon as it has stood for a minute" {
  set_time_limit(5m)
  var simulation = Simulation { latte: at_rest(floated(20)), census: Census() }
  surveys = watch(edit simulation, :until_clock(105))
  expect times_of(:birth, surveys) == [60] and simulation.census.layer_count() == 2
}

// This glass has six boundaries at 5:04. The one near row 65 is worn away by 8:00.
test "a layer isn't counted after its step has worn away" {
  set_time_limit(10m)
  surveys = pour_after(36, Pour {}, 8 * 60 + 15)
  expect surveys.filter(seen => seen.seconds >= 480.0).all(seen => seen.layer_count == 6)
}

test "a layer isn't counted after the gap between its boundaries has filled" {
  set_time_limit(10m)
  surveys = pour_after(120, Pour { height: 50, speed: 20 }, 11 * 60)
  births = times_of(:birth, surveys)
  expect births.size == 6 and births[5] == 6 * 60 + 20
  expect times_of(:merger, surveys).size == 2 and surveys[surveys.size - 1].layer_count == 5
}

test "a layer whose boundaries hover at four rows apart merges only once" {
  set_time_limit(10m)
  surveys = pour_after(93, Pour { height: 10, speed: 5 }, 18 * 60)
  births = times_of(:birth, surveys)
  expect births.size == 6 and births[5] == 5 * 60 + 39
  expect times_of(:merger, surveys).size == 2 and surveys[surveys.size - 1].layer_count == 5
}

// The most liquid that goes round the left half of a band counterclockwise, and round its right
// half clockwise. Both of those sink at the wall, and turn inward along the band's floor.
fn rolls(stream: [F32], top: [Int], bottom: [Int]) -> (F32, F32) {
  var left: F32 = 0, right: F32 = 0
  for x in 1..columns {
    for y in top[x] + 1..=bottom[x] {
      if x < columns / 2 { left = max(left, -stream[corner_at(x, y)]) }
      if x > columns / 2 { right = max(right, stream[corner_at(x, y)]) }
    }
  }

  (left, right)
}

// The most liquid that crosses a line, on balance, between the wall and any place along it.
fn crossing(stream: [F32], line: [Int]) -> F32 {
  var most: F32 = 0
  for x in 1..columns {
    most = max(most, (stream[corner_at(x, line[x])] + stream[corner_at(x, line[x] + 1)]).abs() / 2)
  }

  most
}

// This is true of the usual glass. In some others, a weak step lets more across for a while.
test "each band circles by itself, and little crosses from one to the next" {
  set_time_limit(5m)
  var simulation = usual_blend()
  _ = watch(edit simulation, :until_clock(360))
  stream = simulation.latte.currents.stream

  // A sliver just under the surface has no room for a roll of its own.
  inner = simulation.census.boundaries
    .filter(one => one.is_counted() and one.depth > 10 * columns)
    .map(one => one.seam.map(row => Int(row)))
  expect inner.size >= 3

  lines = [List.filled(columns, 0)] + inner + [List.filled(columns, rows - 1)]
  for i in 1..lines.size {
    (left, right) = rolls(stream, lines[i - 1], lines[i])
    leak = max(crossing(stream, lines[i - 1]), crossing(stream, lines[i]))
    expect min(left, right) > 1.5 and min(left, right) > 2 * leak
  }
}

test "the same blend makes no layers if it isn't cooled" {
  set_time_limit(5m)
  var simulation = usual_blend()
  surveys = watch(edit simulation, :until_clock(360), meddling: :cooling_undone)
  (first, last) = (surveys[0], surveys[surveys.size - 1])
  expect (first.degrees - last.degrees).abs() < 0.02 and last.profile[5] > last.profile[125] + 0.3
  expect surveys.all(seen => seen.layer_count == 0)
}

test "the same blend makes no layers if milk spreads as fast as heat" {
  set_time_limit(5m)
  var simulation = usual_blend()
  surveys = watch(edit simulation, :until_clock(360), meddling: :milk_hurried)
  (first, last) = (surveys[0], surveys[surveys.size - 1])
  expect first.degrees - last.degrees > 1.0 and last.profile[5] > last.profile[125] + 0.3
  expect surveys.all(seen => seen.layer_count == 0)
}

pub fn are_the_same(one: Simulation, other: Simulation) -> Bool {
  books = [one.latte.drink.lost_through_glass, one.latte.drink.lost_through_surface]
  one.latte.drink.cells == other.latte.drink.cells
    and one.latte.drink.in_jug == other.latte.drink.in_jug
    and books == [other.latte.drink.lost_through_glass, other.latte.drink.lost_through_surface]
    and one.latte.currents == other.latte.currents
    and (one.latte.seconds, one.latte.step_seconds)
      == (other.latte.seconds, other.latte.step_seconds)
    and (one.census, one.surveyed_at_ms) == (other.census, other.surveyed_at_ms)
}

// Stands for all that's in every cell.
pub fn fingerprint(simulation: Simulation) -> u64 {
  var hash: u64 = 0
  for cell in simulation.latte.drink.cells {
    for amount in [cell.coffee, cell.milk, cell.heat] { hash = hash *% 1_000_003 +% u64(amount) }
  }

  hash
}
