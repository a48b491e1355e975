// Counts the layers. They're parted by steps in density that run across most of the glass, and that
// have been there at every survey for a minute.
import ../physics/grid { cell_count, columns }
import ./steps { Densities, Seam, breadth }

const lasting_ms = 60_000

// Depths are summed over the columns, so this is two rows.
const most_drift = 2 * columns

// A step has to be this broad until it's counted, so that one on the margin doesn't come and go.
const breadth_to_qualify = columns * 5 / 6

// `depth` is the sum of the seam's rows.
pub data Boundary { seam: Seam, depth: Int, age_ms: Int }

pub fn Boundary.is_counted(self) -> Bool { @age_ms >= lasting_ms }

fn Boundary.is_near(self, depth: Int) -> Bool { (@depth - depth).abs() <= most_drift }

// A layer is born when a new boundary is counted, and two merge when the one between them goes.
pub type Change = birth | merger
pub data Event { change: Change, depth: Int }

// `densities` are those of the latest survey.
pub type Census { densities: Densities, pub readonly boundaries: List<Boundary> = [] }
  claim every boundary in @boundaries { runs_across(@densities, boundary) }
  claim are_distinct(@boundaries)

spec fn runs_across(densities: Densities, boundary: Boundary) -> Bool {
  2 * breadth(densities, boundary.seam) > columns and boundary.depth == boundary.seam.sum()
}

// Each is over four rows below the last, on average.
spec fn are_distinct(boundaries: [Boundary]) -> Bool {
  every i in 1..boundaries.size { boundaries[i].depth - boundaries[i - 1].depth > 4 * columns }
}

// A boundary is new, or else it's one from the last survey that has stayed where it was.
spec fn has_earned_its_age(boundary: Boundary, before: [Boundary], elapsed_ms: Int) -> Bool {
  boundary.age_ms == 0 or any earlier in before {
    (earlier.depth - boundary.depth).abs() <= 2 * columns
      and boundary.age_ms == earlier.age_ms + elapsed_ms
  }
}

// The line where it lay is off the step, and no step was proposed within two rows of it.
spec fn has_gone(ended: Boundary, densities: Densities, proposed: [Seam]) -> Bool {
  2 * breadth(densities, ended.seam) <= columns and every seam in proposed {
    (seam.sum() - ended.depth).abs() > 2 * columns or 2 * breadth(densities, seam) <= columns
  }
}

// Its step has come within four rows of another boundary, which was counted and still is.
spec fn has_met(
  ended: Boundary,
  densities: Densities,
  before: [Boundary],
  after: [Boundary],
) -> Bool {
  any kept in after {
    (any other in before { other.depth != ended.depth and stays_counted(other, kept) })
      and any moved: Boundary {
        runs_across(densities, moved)
          and stays_counted(ended, moved)
          and (moved.depth - kept.depth).abs() <= 4 * columns
      }
  }
}

spec fn stays_counted(earlier: Boundary, later: Boundary) -> Bool {
  earlier.is_counted() and later.is_counted() and (earlier.depth - later.depth).abs() <= 2 * columns
}

pub fn Census.new() -> Census { Census { densities: List.filled(cell_count, i32(0)) } }

// A drink with no boundary in it isn't layered at all.
pub fn Census.layer_count(self) -> Int {
  spec lasting = @boundaries.count(boundary => boundary.age_ms >= 60_000)
  claim result == (if lasting == 0 { 0 } else { lasting + 1 })

  counted = @boundaries.count(boundary => boundary.is_counted())
  if counted == 0 { 0 } else { counted + 1 }
}

// Keeps those of the proposed seams that are boundaries, and returns what has changed.
pub fn Census.survey(
  edit self,
  take densities: Densities,
  proposed: [Seam],
  elapsed_ms: Size,
) -> List<Event> {
  claim @densities == densities
  claim every boundary in @boundaries { has_earned_its_age(boundary, old @boundaries, elapsed_ms) }

  // A counted boundary ends only with a merger, and only if it has gone or met another.
  claim every earlier in old @boundaries {
    not earlier.is_counted()
      or (any later in @boundaries { stays_counted(earlier, later) })
      or result.has(Event { change: :merger, depth: earlier.depth })
  }

  claim every event in result {
    event.change is :birth or any ended in old @boundaries {
      ended.is_counted()
        and ended.depth == event.depth
        and (has_gone(ended, densities, proposed)
          or has_met(ended, densities, old @boundaries, @boundaries))
    }
  }

  // The births less the mergers are the change in the count.
  claim result.count(event => event.change is :birth)
      - result.count(event => event.change is :merger)
    == @boundaries.count(one => one.is_counted()) - (old @boundaries).count(one => one.is_counted())

  var found = List<Boundary>()
  for seam in proposed {
    boundary = follow(seam, @boundaries, elapsed_ms)
    if found.last() is some(above) and boundary.depth - above.depth <= 2 * most_drift { continue }
    needed = if boundary.is_counted() { columns / 2 + 1 } else { breadth_to_qualify }
    if breadth(densities, seam) >= needed { found.push(boundary) }
  }

  events = unmatched(found, @boundaries, :birth) + unmatched(@boundaries, found, :merger)
  self = Census { densities, boundaries: found }
  events
}

fn follow(seam: Seam, before: [Boundary], elapsed_ms: Size) -> Boundary {
  depth = seam.sum()
  earlier = before.find_where(boundary => boundary.is_near(depth))
  Boundary {
    seam,
    depth,
    age_ms: if earlier is some(i) { before[i].age_ms + elapsed_ms } else { 0 },
  }
}

// An event for each boundary that's counted in `these` and not in `those`.
fn unmatched(these: [Boundary], those: [Boundary], change: Change) -> List<Event> {
  these
    .filter(
      one => one.is_counted()
        and not those.any(other => other.is_counted() and other.is_near(one.depth))
    )
    .map(one => Event { change, depth: one.depth })
}
