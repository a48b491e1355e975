// The surveys that are on the strip, and where each one stands along it.
import ./simulation { Survey }

// The strip starts with room for this many surveys. It squeezes them to fit until it's at its
// capacity, and then lets the oldest slide off.
const first_room = 100
pub const full_capacity = 1200

// What she can do to the glass. Each has a row of bars along the strip's foot.
pub table Deed | label: Str {
  pour         | "pour"
  stir         | "stir"
  ice          | "ice"
  hand         | "hand"
  warm         | "keep warm"
}

// `deeds` has whatever was done to the glass since the survey before.
pub data Entry { survey: Survey, deeds: List<Deed> }

pub type Capacity = Int where 1 <= it <= full_capacity

// `entries` runs from the oldest on. Another `slid_off` surveys were taken before those, the last
// of them at `start_seconds` on the clock.
pub type Chart {
  capacity: Capacity,
  pub readonly entries: List<Entry> = [],
  pub readonly slid_off: Size = 0,
  pub readonly start_seconds: F64 = 0.0,
}
  claim @entries.size <= @capacity

pub fn Chart.new(capacity: Capacity) -> Chart { Chart { capacity } }

pub fn Chart.surveys_taken(self) -> Int { @slid_off + @entries.size }

pub fn Chart.record(edit self, take entry: Entry) {
  claim @surveys_taken() == (old self).surveys_taken() + 1

  if @entries.size == @capacity {
    @start_seconds = @entries.remove(0).survey.seconds
    @slid_off += 1
  }

  @entries.push(entry)
}

// Drops the surveys after so many had been taken, and returns them.
pub fn Chart.cut_back(edit self, surveys_taken: Int) -> List<Entry> {
  proved require @slid_off <= surveys_taken <= @surveys_taken()
  claim @slid_off == old @slid_off and @surveys_taken() == surveys_taken
  claim identical(@entries + result, old @entries)

  @entries.split_off(surveys_taken - @slid_off)
}

// How much of the strip's width each survey has.
pub fn Chart.pitch(self) -> F32 { 1 / F32(max(@entries.size, first_room)) }

// Where the strip stood once so many surveys had been taken, from 0 at its left to 1 at its right.
pub fn Chart.place_of(self, surveys_taken: Int) -> F32 { F32(surveys_taken - @slid_off) * @pitch() }

pub fn Chart.end_seconds(self) -> F64 { @entries.last()?.survey.seconds else @start_seconds }

// Where the strip stood at a time on the clock, or the nearer end for a time that isn't on it.
pub fn Chart.place_at(self, seconds: F64) -> F32 {
  if seconds <= @start_seconds { return 0 }
  next = @entries.partition_point(entry => entry.survey.seconds < seconds)
  if next == @entries.size { return @place_of(@surveys_taken()) }
  before = if next == 0 { @start_seconds } else { @entries[next - 1].survey.seconds }
  (F32(next) + F32((seconds - before) / (@entries[next].survey.seconds - before))) * @pitch()
}

// `from` and `to` are places on the strip.
pub data Bar { deed: Deed, from: F32, to: F32 }

// There's a bar for each unbroken run of surveys that have a deed.
pub fn Chart.bars(self) -> List<Bar> {
  var bars = List<Bar>()
  for deed in Deed.all {
    var from = 0
    for i, entry in @entries {
      if not entry.deeds.has(deed) {
        from = i + 1
      } else if i + 1 == @entries.size or not @entries[i + 1].deeds.has(deed) {
        bars.push(Bar { deed, from: F32(from) * @pitch(), to: F32(i + 1) * @pitch() })
      }
    }
  }

  bars
}
