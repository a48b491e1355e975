// The surveys that are on the strip, and where each one stands along it.
import ./simulation { Survey }

// The strip starts with room for this many surveys. It squeezes them to fit until it's at its
// capacity, and then lets the oldest slide off.
const first_room = 100
pub const full_capacity = 1200

pub type Capacity = Int where 1 <= it <= full_capacity

// `surveys` runs from the oldest on. Another `slid_off` were taken before those.
pub type Chart {
  capacity: Capacity,
  pub readonly surveys: List<Survey> = [],
  pub readonly slid_off: Size = 0,
}
  claim @surveys.size <= @capacity

pub fn Chart.new(capacity: Capacity) -> Chart { Chart { capacity } }

pub fn Chart.surveys_taken(self) -> Int { @slid_off + @surveys.size }

pub fn Chart.record(edit self, take survey: Survey) {
  claim @surveys_taken() == (old self).surveys_taken() + 1

  if @surveys.size == @capacity {
    @surveys.remove(0)
    @slid_off += 1
  }

  @surveys.push(survey)
}

// Drops the surveys after so many had been taken, and returns them.
pub fn Chart.cut_back(edit self, surveys_taken: Int) -> List<Survey> {
  proved require @slid_off <= surveys_taken <= @surveys_taken()
  claim @slid_off == old @slid_off and @surveys_taken() == surveys_taken
  claim identical(@surveys + result, old @surveys)

  @surveys.split_off(surveys_taken - @slid_off)
}

// How much of the strip's width each survey has.
pub fn Chart.pitch(self) -> F32 { 1 / F32(max(@surveys.size, first_room)) }

// Where the strip stood once so many surveys had been taken, from 0 at its left to 1 at its right.
pub fn Chart.place_of(self, surveys_taken: Int) -> F32 { F32(surveys_taken - @slid_off) * @pitch() }
