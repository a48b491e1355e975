// What Go on from here dropped, which is kept so that the new try can be compared with it.
import ./chart { Entry }
import ./serving { Serving }

// What one survey found. `boundaries` has their heights.
pub data Finding { seconds: F64, layer_count: Int, boundaries: List<F32> }

// The two tries share their first `surveys_shared` surveys. `findings` begins with the last of
// those, since a slow clock can stay short of the next one for a while.
pub type LastTry { pub readonly surveys_shared: Int, pub readonly findings: List<Finding> }
  claim @findings.size >= 1

pub fn LastTry.new(parting: Serving, dropped: [Entry]) -> LastTry {
  claim identical(result.findings[0].seconds, parting.story.seconds)
    and result.findings[0].layer_count == parting.story.layer_count
    and identical(result.findings[0].boundaries, parting.boundaries)
  claim result.findings.size == dropped.size + 1 and every i in 0..dropped.size {
    found = result.findings[i + 1]
    identical(found.seconds, dropped[i].survey.seconds)
      and found.layer_count == dropped[i].survey.layer_count
      and identical(found.boundaries, dropped[i].survey.boundaries)
  }

  first = Finding {
    seconds: parting.story.seconds,
    layer_count: parting.story.layer_count,
    boundaries: parting.boundaries,
  }

  later = dropped.map(entry => Finding {
    seconds: entry.survey.seconds,
    layer_count: entry.survey.layer_count,
    boundaries: entry.survey.boundaries,
  })

  LastTry { surveys_shared: parting.surveys_taken(), findings: [first] + later }
}

// Its latest finding that isn't after a time on the clock, unless the clock has passed its end.
pub fn LastTry.at(self, seconds: F64) -> Finding? {
  spec has_ended = seconds > @findings[@findings.size - 1].seconds
  claim (result is none) == (has_ended or not any one in @findings { one.seconds <= seconds })
  claim if result is some(found) {
    found.seconds <= seconds and any i in 0..@findings.size {
      identical(found, @findings[i])
        and every later in i + 1..@findings.size { not (@findings[later].seconds <= seconds) }
    }
  }

  if seconds > @findings[@findings.size - 1].seconds { return none }
  @findings[try @findings.find_last_where(one => one.seconds <= seconds)]
}
