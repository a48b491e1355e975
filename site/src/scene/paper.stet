// The strip's paper. Each survey writes a sliver of the drink on it, with a line through each
// counted boundary and each of the last try's.
import gpu
import graphics { Sampler, Texture }
import shading { Rgba, rgba, vec2 }
import ../chart { Chart, full_capacity }
import ../history { History }
import ../layers/tracing { most_rows_moved }
import ../physics/grid { rows }
import ../simulation { Survey }
import ./shapes { glow }

// The paper has two texels for each millimeter of height.
const paper_height = 2 * rows

pub const line_width: F32 = 0.7
const last_try_line_width: F32 = 0.75

// What's written at one place. `strength` is the drink's there, and each of the others runs from 0,
// where there's none of that thing, to 1.
pub data Texel { strength: F32, line: F32, liquid: F32, last_try_line: F32 }

fn Texel.packed(self) -> Rgba { rgba(@strength, @line, @liquid, @last_try_line) }

fn unpacked(packed: Rgba) -> Texel {
  Texel { strength: packed.r, line: packed.g, liquid: packed.b, last_try_line: packed.a }
}

// `texture` is a loop, with a column for each survey.
pub type Paper { texture: Texture, surveys_written: Int = 0 }

pub fn Paper.new() -> Paper {
  sampler = Sampler { repeats: true, mipmaps: false }
  Paper { texture: graphics.create_writable_texture(full_capacity, paper_height, sampler: sampler) }
}

// Adds a sliver for each of the chart's surveys that isn't on the paper yet.
pub fn Paper.catch_up(edit self, history: History) {
  chart = history.chart
  for number in max(@surveys_written, chart.slid_off)..chart.surveys_taken() {
    survey = chart.entries[number - chart.slid_off].survey
    before = chart.entries[max(number - chart.slid_off - 1, 0)].survey
    last_try = history.last_try?.at(survey.seconds)?.boundaries else []
    @add_sliver(number, survey, climbs_between(before, survey), last_try)
  }

  @surveys_written = chart.surveys_taken()
}

// The slivers after those of this chart are no longer wanted, and will be written over.
pub fn Paper.cut_back(edit self, chart: Chart) {
  @surveys_written = min(@surveys_written, chart.surveys_taken())
}

// The part of the loop that a chart has, which is `count` columns from the `oldest` on.
pub data Stretch { oldest: F32, count: F32 }

pub fn stretch_of(chart: Chart) -> Stretch {
  Stretch { oldest: F32(chart.slid_off % full_capacity), count: F32(chart.entries.size) }
}

// `along` is in surveys from the oldest, and `up` runs from 0 at the bottom of a full drink to 1.
pub inline fn Paper.read_at(self, stretch: Stretch, along: F32, up: F32) -> Texel {
  column = stretch.oldest + max(min(along, stretch.count - 0.5), 0.5)
  unpacked(@texture.sample(vec2(column / F32(full_capacity), up)))
}

// The heights that a boundary has passed through since the survey before.
data Climb { low: F32, high: F32 }

// Boundaries are over twice as far apart as one can move, so only its own earlier self is so near.
// That's by rows, since a pour lifts them all.
fn climbs_between(before: Survey, survey: Survey) -> List<Climb> {
  survey.boundaries.map(height => {
    from = before.boundaries.first_where(earlier => {
      (earlier / before.level - height / survey.level).abs() * F32(rows)
        < F32(most_rows_moved) + 0.01
    }) else height

    Climb { low: min(from, height), high: max(from, height) }
  })
}

fn Paper.add_sliver(self, number: Size, survey: Survey, climbs: [Climb], last_try: [F32]) {
  sliver = gpu.Buffer.of(
    List.filled_by(
      paper_height,
      y => texel_at(survey, climbs, last_try, (F32(y) + 0.5) / 2).packed(),
    )
  )
  @texture.fill_part(number % full_capacity, 0, 1, paper_height, (_, y) => sliver.items()[y])
}

fn texel_at(survey: Survey, climbs: [Climb], last_try: [F32], height: F32) -> Texel {
  row = ((1 - height / survey.level) * F32(rows)).to_int_clamped(0, rows - 1)
  Texel {
    strength: survey.profile[row],
    line: climbs.sum(climb => glow(height - height.clamp(climb.low, climb.high), line_width)),
    liquid: if height < survey.level { 1 } else { 0 },
    last_try_line: last_try.sum(boundary => glow(height - boundary, last_try_line_width)),
  }
}
