// Counts the layers. They're parted by steps in density that run across most of the glass, and that
// have been there at every survey for a minute. Once counted, one is followed until its step goes
// or it meets another.
import ../physics/grid { Column, Row, cell_count, columns }
import ./steps {
  Densities, Seam, breadth, breadth_shared, is_step, leaves_its_step, share_a_step, span,
  span_apart, steepness,
}
import ./tracing { most_rows_moved, retrace }

part census_rules

const lasting_ms = 60_000

// Depths are summed over the columns.
const most_drift = most_rows_moved * columns

// A step has to be this broad until it's counted, so that one on the margin doesn't come and go.
const breadth_to_qualify = columns * 5 / 6

// `depth` is the sum of the seam's rows.
pub data Boundary { seam: Seam, depth: Int, age_ms: Int }

pub fn Boundary.is_counted(self) -> Bool {
  claim result == (@age_ms >= 60_000)

  @age_ms >= lasting_ms
}

fn Boundary.is_near(self, depth: Int) -> Bool { (@depth - depth).abs() <= most_drift }

// A layer is born when a new boundary is counted, and two merge when the one between them goes.
pub type Change = birth | merger
pub data Event { change: Change, depth: Int }

// `densities` are those of the latest survey.
pub type Census { pub readonly densities: Densities, pub readonly boundaries: List<Boundary> = [] }
  claim every boundary in @boundaries { runs_across(@densities, boundary) }
  claim every boundary in @boundaries {
    boundary.is_counted() or qualifies(@densities, boundary.seam)
  }
  claim are_distinct(@boundaries)
  claim none_borrows_a_step(@densities, @boundaries)
  claim no_step_is_counted_twice(@densities, @boundaries)

pub fn Census.new() -> Census { Census { densities: List.filled(cell_count, i32(0)) } }

// A drink with no boundary in it isn't layered at all.
pub fn Census.layer_count(self) -> Int {
  spec lasting = @boundaries.count(boundary => boundary.age_ms >= 60_000)
  claim result == (if lasting == 0 { 0 } else { lasting + 1 })

  counted = @boundaries.count(boundary => boundary.is_counted())
  if counted == 0 { 0 } else { counted + 1 }
}

// Follows the counted boundaries, adds those of the proposed seams that are on other steps, and
// returns what has changed.
pub fn Census.survey(
  edit self,
  take densities: Densities,
  proposed: [Seam],
  elapsed_ms: Size,
) -> List<Event> {
  claim @densities == densities
  claim every boundary in @boundaries { has_earned_its_age(boundary, old @boundaries, elapsed_ms) }

  // No step that's proposed is overlooked, and one that has stayed doesn't start its minute again.
  claim every seam in proposed { is_heeded(seam, densities, @boundaries) }
  claim every later in @boundaries { keeps_its_age(later, old @boundaries, elapsed_ms) }

  // A boundary is counted only with a birth, and ends only with a merger.
  claim every later in @boundaries { is_announced(later, densities, old @boundaries, result) }
  claim every earlier in old @boundaries {
    is_accounted_for(earlier, densities, @boundaries, result)
  }

  // Each of those is where a boundary has just been counted, or has gone or met another.
  claim every event in result {
    is_a_true_birth(event, densities, old @boundaries, @boundaries, elapsed_ms)
      or is_a_true_merger(event, densities, proposed, old @boundaries, @boundaries)
  }

  // The births less the mergers are the change in the count.
  claim result.count(event => event.change is :birth)
      - result.count(event => event.change is :merger)
    == @boundaries.count(one => one.is_counted()) - (old @boundaries).count(one => one.is_counted())

  (kept, mergers) = @follow_counted(densities, proposed, elapsed_ms)
  (found, births) = @add_newcomers(kept, densities, proposed, elapsed_ms)
  prove every event in mergers {
    is_a_true_merger(event, densities, proposed, @boundaries, found)
  } by {
    a_merger_stays_true(event, densities, proposed, @boundaries, kept, found)
  }

  self = Census { densities, boundaries: found }
  births + mergers
}

proof fn a_merger_stays_true(
  event: Event,
  densities: Densities,
  proposed: [Seam],
  before: [Boundary],
  kept: [Boundary],
  found: [Boundary],
) {
  require is_a_true_merger(event, densities, proposed, before, kept)
  require every one in kept { found.has(one) }
  claim is_a_true_merger(event, densities, proposed, before, found)
}

// Returns `kept` with the proposed seams that are on other steps, and a birth for each of those
// that has now lasted its minute.
fn Census.add_newcomers(
  self,
  kept: [Boundary],
  densities: Densities,
  proposed: [Seam],
  elapsed_ms: Size,
) -> (List<Boundary>, List<Event>) {
  proved require are_distinct(kept) and every one in kept { one.is_counted() }
  proved require none_borrows_a_step(densities, kept) and no_step_is_counted_twice(densities, kept)
  claim none_borrows_a_step(densities, result.0) and no_step_is_counted_twice(densities, result.0)
  claim are_distinct(result.0) and every one in kept { result.0.has(one) }
  claim every one in result.0 {
    kept.has(one) or is_a_newcomer(one, densities, @boundaries, result.1, elapsed_ms)
  }

  claim every seam in proposed { is_heeded(seam, densities, result.0) }
  claim every event in result.1 {
    is_a_true_birth(event, densities, @boundaries, result.0, elapsed_ms)
  }

  claim result.0.count(one => one.is_counted()) == kept.size + result.1.size

  var found: List<Boundary> = kept, births = List<Event>()
  for done, seam in proposed {
    invariant every one in kept { found.has(one) }
    invariant every one in proposed[..done] { is_heeded(one, densities, found) }
    invariant every event in births {
      is_a_true_birth(event, densities, @boundaries, found, elapsed_ms)
    }

    boundary = @follow_uncounted(seam, elapsed_ms)
    if breadth(densities, seam) < breadth_to_qualify { continue }
    if 2 * span(densities, seam) <= columns { continue }
    if not has_room(found, boundary, densities) { continue }
    if boundary.is_counted() { births.push(Event { change: :birth, depth: boundary.depth }) }
    put_in_order(edit found, boundary)
  }

  (found, births)
}

// Returns the counted boundaries that stay, as they are now, and a merger for each of the others.
fn Census.follow_counted(
  self,
  densities: Densities,
  proposed: [Seam],
  elapsed_ms: Size,
) -> (List<Boundary>, List<Event>) {
  claim none_borrows_a_step(densities, result.0) and no_step_is_counted_twice(densities, result.0)
  claim are_distinct(result.0) and every later in result.0 {
    later.is_counted()
      and runs_across(densities, later)
      and has_earned_its_age(later, @boundaries, elapsed_ms)
      and any earlier in @boundaries { stays_counted(earlier, later, densities) }
  }

  claim every earlier in @boundaries { is_accounted_for(earlier, densities, result.0, result.1) }
  claim every event in result.1 {
    is_a_true_merger(event, densities, proposed, @boundaries, result.0)
  }

  claim result.0.size + result.1.size == @boundaries.count(one => one.is_counted())

  // The steepest goes first, so that it's the one to stay if two meet.
  counted =
    @boundaries.filter(one => one.is_counted()).sorted_by(one => -steepness(@densities, one.seam))

  // No two are at the same depth, so whatever one of them meets is another.
  prove every j in 0..@boundaries.size {
    every i in 0..j { @boundaries[i].depth < @boundaries[j].depth }
  }

  prove every j in 0..counted.size {
    every i in 0..j { counted[i].depth != counted[j].depth }
  }

  var kept = List<Boundary>(), mergers = List<Event>()
  for done, earlier in counted {
    invariant kept.size + mergers.size == done
    invariant every later in kept {
      any one in counted[..done] { stays_counted(one, later, densities) }
    }

    invariant every one in counted[..done] { is_accounted_for(one, densities, kept, mergers) }
    invariant every event in mergers {
      is_a_true_merger(event, densities, proposed, @boundaries, kept)
    }

    merger = Event { change: :merger, depth: earlier.depth }
    seam = @find_again(earlier, densities, proposed) else {
      mergers.push(merger)
      continue
    }

    later = Boundary { seam, depth: seam.sum(), age_ms: earlier.age_ms + elapsed_ms }
    prove runs_across(densities, later) and stays_counted(earlier, later, densities)
    if has_room(kept, later, densities) {
      put_in_order(edit kept, later)
    } else {
      prove every one in counted[..done] { one.depth != earlier.depth }
      proof a_crowded_boundary_has_met(earlier, later, densities, @boundaries, kept)
      mergers.push(merger)
    }
  }

  (kept, mergers)
}

proof fn a_crowded_boundary_has_met(
  ended: Boundary,
  moved: Boundary,
  densities: Densities,
  before: [Boundary],
  kept: [Boundary],
) {
  require runs_across(densities, moved) and stays_counted(ended, moved, densities)
  require every one in kept { continues_another(one, ended, densities, before) }
  require not has_room(kept, moved, densities)
  claim has_met(ended, densities, before, kept)
}

// Where a counted boundary is in the new densities, or none if its step has gone.
fn Census.find_again(self, earlier: Boundary, densities: Densities, proposed: [Seam]) -> Seam? {
  proved require earlier.depth == earlier.seam.sum()
  claim match result {
    some(seam) => earlier.is_near(seam.sum())
      and 2 * span(densities, seam) > columns
      and keeps_to_its_step(earlier.seam, seam, densities)
    none => has_gone(earlier, densities, proposed)
  }

  // The tracer only proposes, so the old line stays if the new one has strayed from its step.
  retraced = retrace(@densities, densities, earlier.seam)
  if 2 * span(densities, earlier.seam) > columns {
    is_followed =
      earlier.could_be(retraced, densities) and not has_strayed(densities, earlier.seam, retraced)
    return if is_followed { retraced } else { earlier.seam }
  }

  // A stirred drink is full of wisps that a line could hop between. So once the old line is off the
  // step, a retraced one has to find five sixths of it again.
  is_same_step = 6 * breadth(densities, retraced) >= 5 * breadth(@densities, earlier.seam)
  if is_same_step and earlier.could_be(retraced, densities) { return retraced }

  // A step that has tilted may be out of reach of its old line, and yet be among those proposed.
  proposed.first_where(seam => earlier.could_be(seam, densities))
}

fn Boundary.could_be(self, seam: Seam, densities: Densities) -> Bool {
  @is_near(seam.sum()) and 2 * span(densities, seam) > columns
}

fn has_strayed(densities: Densities, from: Seam, to: Seam) -> Bool {
  claim result or keeps_to_its_step(from, to, densities)

  for x in 0..columns {
    invariant every done in 0..x { is_a_fair_move(densities, done, from[done], to[done]) }

    if (to[x] - from[x]).abs() > most_rows_moved { return true }
    if leaves_its_step(densities, x, from[x], to[x]) { return true }
  }

  false
}

fn has_room(found: [Boundary], boundary: Boundary, densities: Densities) -> Bool {
  found.all(other => {
    (other.depth - boundary.depth).abs() > 2 * most_drift
      and 2 * span_apart(densities, boundary.seam, other.seam) > columns
      and 2 * span_apart(densities, other.seam, boundary.seam) > columns
      and not (other.is_counted() and share_a_step(densities, other.seam, boundary.seam))
  })
}

fn put_in_order(edit found: List<Boundary>, take boundary: Boundary) {
  proved require are_distinct(found)
  proved require every other in found { (other.depth - boundary.depth).abs() > 4 * columns }
  claim are_distinct(found)
  claim is_permutation(found, old found + [boundary])

  place = found.find_where(other => other.depth > boundary.depth) else found.size
  found.insert(place, boundary)
}

fn Census.follow_uncounted(self, seam: Seam, elapsed_ms: Size) -> Boundary {
  claim result.seam == seam and result.depth == seam.sum()
  claim has_earned_its_age(result, @boundaries, elapsed_ms)
  claim keeps_its_age(result, @boundaries, elapsed_ms)
  claim not result.is_counted() or has_come_of_age(result, @boundaries, elapsed_ms)

  // They're too far apart for two to be near one seam.
  prove every j in 0..@boundaries.size {
    every i in 0..j { @boundaries[j].depth - @boundaries[i].depth > 4 * columns }
  }

  depth = seam.sum()
  earlier = @boundaries.find_where(one => not one.is_counted() and one.is_near(depth))
  Boundary {
    seam,
    depth,
    age_ms: if earlier is some(i) { @boundaries[i].age_ms + elapsed_ms } else { 0 },
  }
}
