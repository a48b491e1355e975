// The words that the census's claims are written in. Their limits are spelled out, and not taken
// from the code, so that a slip there can't change them too.
part of census

spec fn runs_across(densities: Densities, boundary: Boundary) -> Bool {
  2 * breadth_without_scraps(densities, boundary.seam) > columns
    and boundary.depth == boundary.seam.sum()
}

spec fn qualifies(densities: Densities, seam: Seam) -> Bool {
  6 * breadth_with_scraps(densities, seam) >= 5 * columns
    and 2 * breadth_without_scraps(densities, seam) > columns
}

// Each is over four rows below the last, on average.
spec fn are_distinct(boundaries: [Boundary]) -> Bool {
  every i in 1..boundaries.size { boundaries[i].depth - boundaries[i - 1].depth > 4 * columns }
}

// Each of two lines would still run across the glass without the step that the other lies on.
spec fn have_their_own_steps(densities: Densities, one: Seam, other: Seam) -> Bool {
  2 * breadth_apart(densities, one, other) > columns
    and 2 * breadth_apart(densities, other, one) > columns
}

spec fn none_borrows_a_step(densities: Densities, boundaries: [Boundary]) -> Bool {
  every one in boundaries {
    every other in boundaries {
      one == other or have_their_own_steps(densities, one.seam, other.seam)
    }
  }
}

spec fn lie_on_one_step(densities: Densities, one: Seam, other: Seam) -> Bool {
  2 * breadth_shared(densities, one, other) > columns
}

spec fn no_step_is_counted_twice(densities: Densities, boundaries: [Boundary]) -> Bool {
  every one in boundaries {
    every other in boundaries {
      if one != other and one.is_counted() and other.is_counted() {
        not lie_on_one_step(densities, one.seam, other.seam)
      }
    }
  }
}

// A line is within four rows of a boundary on average, or one of them needs the other's step, or
// it's a part of a counted one's own step.
spec fn are_together(densities: Densities, one: Boundary, seam: Seam) -> Bool {
  (one.depth - seam.sum()).abs() <= 4 * columns
    or not have_their_own_steps(densities, one.seam, seam)
    or (one.is_counted() and lie_on_one_step(densities, one.seam, seam))
}

// Beside a wary boundary, a line is within five rows on average, or shares its step in over a
// quarter of the columns.
spec fn is_kept_off(densities: Densities, one: Boundary, seam: Seam) -> Bool {
  one.is_wary
    and ((one.depth - seam.sum()).abs() <= 5 * columns
      or 4 * breadth_shared(densities, one.seam, seam) > columns)
}

spec fn is_clear_of_the_wary(seam: Seam, densities: Densities, boundaries: [Boundary]) -> Bool {
  every one in boundaries { not is_kept_off(densities, one, seam) }
}

// A boundary that's wary already was, or else another counted one has come together with it.
spec fn is_rightly_wary(later: Boundary, densities: Densities, before: [Boundary]) -> Bool {
  not later.is_wary or any earlier in before {
    stays_counted(earlier, later, densities)
      and (earlier.is_wary or any other in before {
        other.depth != earlier.depth and could_reach(other, later, densities)
      })
  }
}

// A boundary is new, or else it's one from the last survey that has stayed where it was.
spec fn has_earned_its_age(boundary: Boundary, before: [Boundary], elapsed_ms: Int) -> Bool {
  boundary.age_ms == 0 or any earlier in before { has_aged(earlier, boundary, elapsed_ms) }
}

spec fn has_aged(earlier: Boundary, later: Boundary, elapsed_ms: Int) -> Bool {
  (earlier.depth - later.depth).abs() <= 2 * columns and later.age_ms == earlier.age_ms + elapsed_ms
}

spec fn keeps_its_age(later: Boundary, before: [Boundary], elapsed_ms: Int) -> Bool {
  later.is_counted() or every earlier in before {
    earlier.is_counted()
      or (earlier.depth - later.depth).abs() > 2 * columns
      or has_aged(earlier, later, elapsed_ms)
  }
}

// A step that's broad enough is together with a boundary, or too close to a wary one.
spec fn is_heeded(seam: Seam, densities: Densities, after: [Boundary]) -> Bool {
  not qualifies(densities, seam) or any one in after {
    are_together(densities, one, seam) or is_kept_off(densities, one, seam)
  }
}

// It was there at the last survey but wasn't counted, and now it is.
spec fn has_come_of_age(boundary: Boundary, before: [Boundary], elapsed_ms: Int) -> Bool {
  boundary.is_counted() and any earlier in before {
    not earlier.is_counted() and has_aged(earlier, boundary, elapsed_ms)
  }
}

spec fn is_a_newcomer(
  one: Boundary,
  densities: Densities,
  before: [Boundary],
  events: [Event],
  elapsed_ms: Int,
) -> Bool {
  qualifies(densities, one.seam)
    and one.depth == one.seam.sum()
    and not one.is_wary
    and has_earned_its_age(one, before, elapsed_ms)
    and keeps_its_age(one, before, elapsed_ms)
    and (not one.is_counted() or events.has(Event { change: :birth, depth: one.depth }))
}

spec fn is_a_true_birth(
  event: Event,
  densities: Densities,
  before: [Boundary],
  after: [Boundary],
  elapsed_ms: Int,
) -> Bool {
  event.change is :birth and any born in after {
    born.depth == event.depth
      and has_come_of_age(born, before, elapsed_ms)
      and qualifies(densities, born.seam)
  }
}

// A boundary that's counted already was, or else it has a birth.
spec fn is_announced(
  later: Boundary,
  densities: Densities,
  before: [Boundary],
  events: [Event],
) -> Bool {
  not later.is_counted()
    or (any earlier in before { stays_counted(earlier, later, densities) })
    or events.has(Event { change: :birth, depth: later.depth })
}

// A boundary that was counted still is, or else it has a merger.
spec fn is_accounted_for(
  earlier: Boundary,
  densities: Densities,
  after: [Boundary],
  events: [Event],
) -> Bool {
  not earlier.is_counted()
    or (any later in after { stays_counted(earlier, later, densities) })
    or events.has(Event { change: :merger, depth: earlier.depth })
}

spec fn is_a_true_merger(
  event: Event,
  densities: Densities,
  proposed: [Seam],
  before: [Boundary],
  after: [Boundary],
) -> Bool {
  event.change is :merger and any ended in before {
    ended.is_counted()
      and ended.depth == event.depth
      and (has_gone(ended, densities, proposed) or has_met(ended, densities, before, after))
  }
}

// The line where it lay is off the step, and no step was proposed within two rows of it.
spec fn has_gone(ended: Boundary, densities: Densities, proposed: [Seam]) -> Bool {
  2 * breadth_without_scraps(densities, ended.seam) <= columns and every seam in proposed {
    (seam.sum() - ended.depth).abs() > 2 * columns
      or 2 * breadth_without_scraps(densities, seam) <= columns
  }
}

// Followed along its own step, it has come together with another counted boundary, which was
// followed along its own too, and is now wary.
spec fn has_met(
  ended: Boundary,
  densities: Densities,
  before: [Boundary],
  after: [Boundary],
) -> Bool {
  any kept in after {
    kept.is_wary
      and continues_another(kept, ended, densities, before)
      and could_reach(ended, kept, densities)
  }
}

// What has become of a counted boundary, before any that meet are merged.
spec fn has_become(
  earlier: Boundary,
  now: Boundary?,
  densities: Densities,
  proposed: [Seam],
  elapsed_ms: Int,
) -> Bool {
  later = now else return has_gone(earlier, densities, proposed)
  runs_across(densities, later)
    and stays_counted(earlier, later, densities)
    and has_aged(earlier, later, elapsed_ms)
}

spec fn is_meeting(index: Int, followed: [Boundary?], densities: Densities) -> Bool {
  followed[index] is some(one) and any j in 0..followed.size {
    j != index and followed[j] is some(other) and are_together(densities, one, other.seam)
  }
}

spec fn could_reach(earlier: Boundary, kept: Boundary, densities: Densities) -> Bool {
  any moved: Boundary {
    runs_across(densities, moved)
      and stays_counted(earlier, moved, densities)
      and are_together(densities, kept, moved.seam)
  }
}

spec fn continues_another(
  kept: Boundary,
  ended: Boundary,
  densities: Densities,
  before: [Boundary],
) -> Bool {
  any other in before {
    other.depth != ended.depth and stays_counted(other, kept, densities)
  }
}

spec fn stays_counted(earlier: Boundary, later: Boundary, densities: Densities) -> Bool {
  earlier.is_counted()
    and later.is_counted()
    and (later.is_wary or not earlier.is_wary)
    and (earlier.depth - later.depth).abs() <= 2 * columns
    and keeps_to_its_step(earlier.seam, later.seam, densities)
}

// While most of the old line is on a step, no other step can draw it away.
spec fn keeps_to_its_step(from: Seam, to: Seam, densities: Densities) -> Bool {
  opaque

  2 * breadth_without_scraps(densities, from) <= columns
    or every x in 0..columns { is_a_fair_move(densities, x, from[x], to[x]) }
}

// A line moves two rows at most. If it was on a step, it's still on that one, and crossed no gap.
spec fn is_a_fair_move(densities: Densities, column: Column, from: Row, to: Row) -> Bool {
  has_no_gap = every row in min(from, to)..max(from, to) + 1 { is_step(densities, column, row) }
  (to - from).abs() <= 2 and (has_no_gap or not is_step(densities, column, from))
}
