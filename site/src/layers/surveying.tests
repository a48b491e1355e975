// How the census's tests take surveys, and bring a census to where a test begins.
import ../physics/grid { columns }
import ./census { Census, Change }
import ./samples { Ledge, Sample, drink_of, pair }

// Takes one survey.
pub fn look(edit census: Census, sample: Sample, after_ms: Size = 20_000) -> List<Change> {
  census.survey(sample.densities, sample.proposed, after_ms).map(event => event.change)
}

// Surveys a drink that holds still, from its first sighting until so many minutes later.
pub fn watch(edit census: Census, sample: Sample, minutes: Int = 1) -> List<Change> {
  var changes = List<Change>()
  for _ in 0..=3 * minutes { changes += look(edit census, sample) }
  changes
}

// A census that has watched these steps for a minute.
pub fn settled(ledges: [Ledge]) -> Census {
  var census = Census()
  _ = watch(edit census, drink_of(ledges))
  census
}

// Counts a step at row 40 and a weak one `gap` rows from it. Then the weak one closes in from the
// left wall, a row at a time, until the two lie together in `joined` columns, and the rest fades.
pub fn join_and_fade(edit census: Census, gap: Int, joined: Int) -> List<Change> {
  var changes = List<Change>()
  for closed in 0..=gap.abs() {
    weak = List.filled_by(columns, x => {
      apart = (x + 1 - joined).clamp(gap.abs() - closed, gap.abs())
      Ledge(if gap > 0 { 40 + apart } else { 40 - apart }, weight: 200, left: x, right: x + 1)
    })

    changes += look(edit census, drink_of(weak + [Ledge(40)]), after_ms: 2000)
  }

  changes + look(edit census, drink_of([Ledge(40)]), after_ms: 2000)
}

pub type Meeting = closing_in | joining | filling_up

// Leaves one boundary at row 40, which has met another.
pub fn after_meeting(meeting: Meeting) -> Census {
  var census = settled([Ledge(40), Ledge(if meeting is :joining { 54 } else { 46 })])
  changes = match meeting {
    :closing_in => look(edit census, pair(6 * columns), after_ms: 2000)
      + look(edit census, pair(4 * columns), after_ms: 2000)
    :joining => join_and_fade(edit census, 14, 38)
    :filling_up => look(edit census, pair(6 * columns), after_ms: 2000)
      + look(edit census, pair(6 * columns, filled: 72), after_ms: 2000)
  }

  expect changes == [:merger]
  census
}
