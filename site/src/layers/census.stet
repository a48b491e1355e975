// Counts the layers. They're parted by steps in density that run across most of the glass, and that
// have been there at every survey for a minute. Once counted, one is followed until its step goes
// or it meets another.
import ../physics/grid { Column, Row, cell_count, columns }
import ./densities { Densities }
import ./steps {
  Seam, breadth_with_scraps, breadth_shared, is_step, leaves_its_step, needs_the_step_of,
  seam_runs_across, share_a_step, breadth_without_scraps, breadth_apart, steepness,
}
import ./tracing { most_rows_moved, retrace }

part census_rules

const lasting_ms = 60_000

// Depths are summed over the columns, and so are the distances here.
const most_drift = most_rows_moved * columns

// Two that are this close have met, since one line could be within the drift of both.
const meeting_distance = 2 * most_drift

// A step has to be this broad until it's counted, so that one on the margin doesn't come and go.
const breadth_to_qualify = columns * 5 / 6

// Two that have met have to part by more than this, or they could merge again and again.
const wary_distance = 5 * columns
const wary_breadth_shared = columns / 4

// `depth` is the sum of the seam's rows. A boundary is wary once it has met another, and stayed.
pub data Boundary { seam: Seam, depth: Int, age_ms: Int, is_wary: Bool = false }

pub fn Boundary.is_counted(self) -> Bool {
  claim result == (@age_ms >= 60_000)

  @age_ms >= lasting_ms
}

fn Boundary.is_near(self, depth: Int) -> Bool { (@depth - depth).abs() <= most_drift }

// A layer is born when a new boundary is counted, and two merge when the one between them goes.
pub type Change = birth | merger
pub data Event { change: Change, depth: Int }

// `densities` are those of the latest survey.
pub type Census { pub readonly densities: Densities, pub readonly boundaries: List<Boundary> = [] }
  claim every boundary in @boundaries { runs_across(@densities, boundary) }
  claim every boundary in @boundaries {
    boundary.is_counted() or qualifies(@densities, boundary.seam)
  }
  claim are_distinct(@boundaries)
  claim none_borrows_a_step(@densities, @boundaries)
  claim no_step_is_counted_twice(@densities, @boundaries)

pub fn Census.new() -> Census { Census { densities: List.filled(cell_count, i32(0)) } }

// A drink with no boundary in it isn't layered at all.
pub fn Census.layer_count(self) -> Int {
  spec lasting = @boundaries.count(boundary => boundary.age_ms >= 60_000)
  claim result == (if lasting == 0 { 0 } else { lasting + 1 })

  counted = @boundaries.count(boundary => boundary.is_counted())
  if counted == 0 { 0 } else { counted + 1 }
}

// Follows the counted boundaries, adds those of the proposed seams that are on other steps, and
// returns what has changed.
pub fn Census.survey(
  edit self,
  take densities: Densities,
  proposed: [Seam],
  elapsed_ms: Size,
) -> List<Event> {
  claim @densities == densities
  claim every boundary in @boundaries { has_earned_its_age(boundary, old @boundaries, elapsed_ms) }

  // No step that's proposed is overlooked, and one that has stayed doesn't start its minute again.
  claim every seam in proposed { is_heeded(seam, densities, @boundaries) }
  claim every later in @boundaries { keeps_its_age(later, old @boundaries, elapsed_ms) }

  // Only a meeting makes a boundary wary, and no step spends its minute close to one that is.
  claim every later in @boundaries { is_rightly_wary(later, densities, old @boundaries) }
  claim every later in @boundaries {
    (any earlier in old @boundaries { stays_counted(earlier, later, densities) })
      or is_clear_of_the_wary(later.seam, densities, @boundaries)
  }

  // A boundary is counted only with a birth, and ends only with a merger.
  claim every later in @boundaries { is_announced(later, densities, old @boundaries, result) }
  claim every earlier in old @boundaries {
    is_accounted_for(earlier, densities, @boundaries, result)
  }

  // Each of those is where a boundary has just been counted, or has gone or met another.
  claim every event in result {
    is_a_true_birth(event, densities, old @boundaries, @boundaries, elapsed_ms)
      or is_a_true_merger(event, densities, proposed, old @boundaries, @boundaries)
  }

  // The births less the mergers are the change in the count.
  claim result.count(event => event.change is :birth)
      - result.count(event => event.change is :merger)
    == @boundaries.count(one => one.is_counted()) - (old @boundaries).count(one => one.is_counted())

  (kept, mergers) = @follow_counted(densities, proposed, elapsed_ms)
  (found, births) = @add_newcomers(kept, densities, proposed, elapsed_ms)
  prove every event in mergers {
    is_a_true_merger(event, densities, proposed, @boundaries, found)
  } by {
    a_merger_stays_true(event, densities, proposed, @boundaries, kept, found)
  }

  self = Census { densities, boundaries: found }
  births + mergers
}

proof fn a_merger_stays_true(
  event: Event,
  densities: Densities,
  proposed: [Seam],
  before: [Boundary],
  kept: [Boundary],
  found: [Boundary],
) {
  require is_a_true_merger(event, densities, proposed, before, kept)
  require every one in kept { found.has(one) }
  claim is_a_true_merger(event, densities, proposed, before, found)
}

// Returns `kept` with the proposed seams that are on other steps, and a birth for each of those
// that has now lasted its minute.
fn Census.add_newcomers(
  self,
  kept: [Boundary],
  densities: Densities,
  proposed: [Seam],
  elapsed_ms: Size,
) -> (List<Boundary>, List<Event>) {
  proved require are_distinct(kept) and every one in kept { one.is_counted() }
  proved require none_borrows_a_step(densities, kept) and no_step_is_counted_twice(densities, kept)
  claim none_borrows_a_step(densities, result.0) and no_step_is_counted_twice(densities, result.0)
  claim are_distinct(result.0) and every one in kept { result.0.has(one) }
  claim every one in result.0 {
    kept.has(one)
      or (is_a_newcomer(one, densities, @boundaries, result.1, elapsed_ms)
        and is_clear_of_the_wary(one.seam, densities, kept))
  }

  claim every seam in proposed { is_heeded(seam, densities, result.0) }
  claim every event in result.1 {
    is_a_true_birth(event, densities, @boundaries, result.0, elapsed_ms)
  }

  claim result.0.count(one => one.is_counted()) == kept.size + result.1.size

  var found: List<Boundary> = kept, births = List<Event>()
  for done, seam in proposed {
    invariant every one in kept { found.has(one) }
    invariant every one in proposed[..done] { is_heeded(one, densities, found) }
    invariant every event in births {
      is_a_true_birth(event, densities, @boundaries, found, elapsed_ms)
    }

    boundary = @follow_uncounted(seam, elapsed_ms)
    if breadth_with_scraps(densities, seam) < breadth_to_qualify { continue }
    if not seam_runs_across(densities, seam) { continue }
    if not has_room(found, boundary, densities) { continue }
    if kept.any(one => one.keeps_off(seam, densities)) { continue }
    if boundary.is_counted() { births.push(Event { change: :birth, depth: boundary.depth }) }
    put_in_order(edit found, boundary)
  }

  (found, births)
}

// Returns the counted boundaries that stay, as they are now, and a merger for each of the others.
fn Census.follow_counted(
  self,
  densities: Densities,
  proposed: [Seam],
  elapsed_ms: Size,
) -> (List<Boundary>, List<Event>) {
  claim none_borrows_a_step(densities, result.0) and no_step_is_counted_twice(densities, result.0)
  claim are_distinct(result.0) and every later in result.0 {
    later.is_counted()
      and runs_across(densities, later)
      and has_earned_its_age(later, @boundaries, elapsed_ms)
      and is_rightly_wary(later, densities, @boundaries)
      and any earlier in @boundaries { stays_counted(earlier, later, densities) }
  }

  claim every earlier in @boundaries { is_accounted_for(earlier, densities, result.0, result.1) }
  claim every event in result.1 {
    is_a_true_merger(event, densities, proposed, @boundaries, result.0)
  }

  claim result.0.size + result.1.size == @boundaries.count(one => one.is_counted())

  // The steepest goes first, so that it's the one to stay if two meet.
  counted =
    @boundaries.filter(one => one.is_counted()).sorted_by(one => -steepness(@densities, one.seam))

  // No two are at the same depth, so whatever one of them meets is another.
  prove every j in 0..@boundaries.size {
    every i in 0..j { @boundaries[i].depth < @boundaries[j].depth }
  }

  followed = @follow_each(counted, densities, proposed, elapsed_ms)
  var kept = List<Boundary>(), mergers = List<Event>()
  for done, earlier in counted {
    invariant kept.size + mergers.size == done
    invariant every later in kept {
      any one in counted[..done] { stays_counted(one, later, densities) }
    }

    invariant every later in kept {
      any i in 0..done { followed[i] == some(later) }
    }

    invariant every one in counted[..done] { is_accounted_for(one, densities, kept, mergers) }
    invariant every event in mergers {
      is_a_true_merger(event, densities, proposed, @boundaries, kept)
    }

    merger = Event { change: :merger, depth: earlier.depth }
    later = followed[done] else {
      mergers.push(merger)
      continue
    }

    prove runs_across(densities, later) and stays_counted(earlier, later, densities)
    if has_room(kept, later, densities) {
      put_in_order(edit kept, later)
    } else {
      prove every one in counted[..done] { one.depth != earlier.depth }
      proof a_crowded_boundary_has_met(earlier, later, densities, @boundaries, kept)
      mergers.push(merger)
    }
  }

  (kept, mergers)
}

proof fn a_crowded_boundary_has_met(
  ended: Boundary,
  moved: Boundary,
  densities: Densities,
  before: [Boundary],
  kept: [Boundary],
) {
  require runs_across(densities, moved) and stays_counted(ended, moved, densities)
  require every one in kept { continues_another(one, ended, densities, before) }
  require every one in kept { one.is_wary or not are_together(densities, one, moved.seam) }
  require not has_room(kept, moved, densities)
  claim has_met(ended, densities, before, kept)
}

// Each counted boundary as it is now, or none if its step has gone. Any that meet are made wary,
// whichever of them is to stay.
fn Census.follow_each(
  self,
  counted: [Boundary],
  densities: Densities,
  proposed: [Seam],
  elapsed_ms: Size,
) -> List<Boundary?> {
  proved require every one in counted { one.is_counted() and @boundaries.has(one) }
  proved require every j in 0..counted.size {
    every i in 0..j { counted[i].depth != counted[j].depth }
  }

  claim result.size == counted.size and every i in 0..result.size {
    has_become(counted[i], result[i], densities, proposed, elapsed_ms)
  }

  claim every i in 0..result.size {
    if result[i] is some(later) { is_rightly_wary(later, densities, @boundaries) }
  }

  claim every i in 0..result.size {
    if result[i] is some(later) { later.is_wary or not is_meeting(i, result, densities) }
  }

  var moved = List<Boundary?>()
  for done, earlier in counted {
    invariant moved.size == done and every i in 0..done {
      has_become(counted[i], moved[i], densities, proposed, elapsed_ms)
        and if moved[i] is some(later) { later.is_wary == counted[i].is_wary }
    }

    moved.push(@find_again(earlier, densities, proposed).map(seam => {
      Boundary { ..earlier, seam, depth: seam.sum(), age_ms: earlier.age_ms + elapsed_ms }
    }))
  }

  List.filled_by(moved.size, i => {
    one = try moved[i]
    Boundary { ..one, is_wary: one.is_wary or meets_another(i, moved, densities) }
  })
}

fn meets_another(index: Int, followed: [Boundary?], densities: Densities) -> Bool {
  proved require 0 <= index < followed.size
  claim result == is_meeting(index, followed, densities)

  one = followed[index] else return false
  for j, other in followed {
    if j != index and other is some(found) and one.meets(found.seam, densities) { return true }
  }

  false
}

// Where a counted boundary is in the new densities, or none if its step has gone.
fn Census.find_again(self, earlier: Boundary, densities: Densities, proposed: [Seam]) -> Seam? {
  proved require earlier.depth == earlier.seam.sum()
  claim match result {
    some(seam) => earlier.is_near(seam.sum())
      and 2 * breadth_without_scraps(densities, seam) > columns
      and keeps_to_its_step(earlier.seam, seam, densities)
    none => has_gone(earlier, densities, proposed)
  }

  // The tracer only proposes, so the old line stays if the new one has strayed from its step.
  retraced = retrace(@densities, densities, earlier.seam)
  if seam_runs_across(densities, earlier.seam) {
    is_followed =
      earlier.could_be(retraced, densities) and not has_strayed(densities, earlier.seam, retraced)
    return if is_followed { retraced } else { earlier.seam }
  }

  is_same_step = is_found_again(
    breadth_with_scraps(@densities, earlier.seam),
    breadth_with_scraps(densities, retraced),
  )
  if is_same_step and earlier.could_be(retraced, densities) { return retraced }

  // A step that has tilted may be out of reach of its old line, and yet be among those proposed.
  proposed.first_where(seam => earlier.could_be(seam, densities))
}

// A stirred drink is full of wisps that a line could hop between. So once the old line is off the
// step, a retraced one has to find five sixths of it again.
fn is_found_again(breadth_before: Int, breadth_now: Int) -> Bool {
  6 * breadth_now >= 5 * breadth_before
}

fn Boundary.could_be(self, seam: Seam, densities: Densities) -> Bool {
  @is_near(seam.sum()) and seam_runs_across(densities, seam)
}

fn has_strayed(densities: Densities, from: Seam, to: Seam) -> Bool {
  claim result or keeps_to_its_step(from, to, densities)

  for x in 0..columns {
    invariant every done in 0..x { is_a_fair_move(densities, done, from[done], to[done]) }

    if (to[x] - from[x]).abs() > most_rows_moved { return true }
    if leaves_its_step(densities, x, from[x], to[x]) { return true }
  }

  false
}

fn has_room(found: [Boundary], boundary: Boundary, densities: Densities) -> Bool {
  found.all(other => not other.meets(boundary.seam, densities))
}

fn Boundary.meets(self, seam: Seam, densities: Densities) -> Bool {
  claim result == are_together(densities, self, seam)

  (@depth - seam.sum()).abs() <= meeting_distance
    or needs_the_step_of(densities, seam, @seam)
    or needs_the_step_of(densities, @seam, seam)
    or (@is_counted() and share_a_step(densities, @seam, seam))
}

fn Boundary.keeps_off(self, newcomer: Seam, densities: Densities) -> Bool {
  if not @is_wary { return false }
  (@depth - newcomer.sum()).abs() <= wary_distance
    or breadth_shared(densities, @seam, newcomer) > wary_breadth_shared
}

fn put_in_order(edit found: List<Boundary>, take boundary: Boundary) {
  proved require are_distinct(found)
  proved require every other in found { (other.depth - boundary.depth).abs() > 4 * columns }
  claim are_distinct(found)
  claim is_permutation(found, old found + [boundary])

  place = found.find_where(other => other.depth > boundary.depth) else found.size
  found.insert(place, boundary)
}

fn Census.follow_uncounted(self, seam: Seam, elapsed_ms: Size) -> Boundary {
  claim result.seam == seam and result.depth == seam.sum() and not result.is_wary
  claim has_earned_its_age(result, @boundaries, elapsed_ms)
  claim keeps_its_age(result, @boundaries, elapsed_ms)
  claim not result.is_counted() or has_come_of_age(result, @boundaries, elapsed_ms)

  // They're too far apart for two to be near one seam.
  prove every j in 0..@boundaries.size {
    every i in 0..j { @boundaries[j].depth - @boundaries[i].depth > 4 * columns }
  }

  depth = seam.sum()
  earlier = @boundaries.find_where(one => not one.is_counted() and one.is_near(depth))
  Boundary {
    seam,
    depth,
    age_ms: if earlier is some(i) { @boundaries[i].age_ms + elapsed_ms } else { 0 },
  }
}
