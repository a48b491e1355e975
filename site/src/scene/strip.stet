// The strip beside the glass. Each survey adds a sliver of the drink on the right, with a line
// through each counted boundary, a star where a layer was born and a ring where two merged. The
// last try's boundaries are dashed, and bars along the foot show what she did.
import gpu
import graphics { RenderPass, Sampler, Texture }
import shading {
  Quad, Rgb, Rgba, Vec2, abs, black, fract, rgba, smoothstep, sqrt, srgb, transparent, vec2, white,
}
import ../chart { Chart, Deed, full_capacity }
import ../history { History, MomentIndex }
import ../layers/tracing { most_rows_moved }
import ../physics/grid { rows }
import ../simulation { Survey }
import ./layout {
  box, full_level, outer_half_width, strip_foot, strip_left, strip_margin, strip_right, strip_x,
}
import ./liquid { latte_color }
import ./shapes { coverage, draw_within, glow, paint, rounded_box, segment }

// The paper has two texels for each millimeter of height.
const paper_height = 2 * rows

// These match the key in style.css.
const birth_color = srgb(0xffd23f)
const merger_color = srgb(0x5fd4f0)
const last_try_color = srgb(0xff5c9e)

table color_of(deed: Deed) -> Rgb {
  :pour => srgb(0xd9964a)
  :stir => srgb(0xb79cff)
  :ice  => srgb(0x9fdcff)
  :hand => srgb(0xff6b52)
  :warm => srgb(0x7ed987)
}

const frame_color = srgb(0xa98a5c)
const backing_color = srgb(0x1c110a)
const cursor_color = srgb(0xf4e8d5)

const frame_gap: F32 = 2

// This is from the start of one dash to the start of the next.
const dash_period: F32 = 5
const line_width: F32 = 0.7
const bar_radius: F32 = 0.7

// `paper` is a loop, with a column for each survey. A texel has the drink's strength, how much line
// there is, whether there was any liquid, and how much of the last try's line there is.
pub type Strip { paper: Texture, surveys_drawn: Int = 0 }

pub fn Strip.new() -> Strip {
  sampler = Sampler { repeats: true, mipmaps: false }
  Strip { paper: graphics.create_writable_texture(full_capacity, paper_height, sampler: sampler) }
}

// Adds a sliver for each of the chart's surveys that isn't on the paper yet.
pub fn Strip.catch_up(edit self, history: History) {
  chart = history.chart
  for number in max(@surveys_drawn, chart.slid_off)..chart.surveys_taken() {
    survey = chart.entries[number - chart.slid_off].survey
    before = chart.entries[max(number - chart.slid_off - 1, 0)].survey
    last_try = history.last_try?.at(survey.seconds)?.boundaries else []
    @add_sliver(number, survey, climbs_between(before, survey), last_try)
  }

  @surveys_drawn = chart.surveys_taken()
}

// The slivers after those of this chart are no longer wanted, and will be drawn over.
pub fn Strip.cut_back(edit self, chart: Chart) {
  @surveys_drawn = min(@surveys_drawn, chart.surveys_taken())
}

// The heights that a boundary has passed through since the survey before.
data Climb { low: F32, high: F32 }

// Boundaries are over twice as far apart as one can move, so only its own earlier self is so near.
// That's by rows, since a pour lifts them all.
fn climbs_between(before: Survey, survey: Survey) -> List<Climb> {
  survey.boundaries.map(height => {
    from = before.boundaries.first_where(earlier => {
      (earlier / before.level - height / survey.level).abs() * F32(rows)
        < F32(most_rows_moved) + 0.01
    }) else height

    Climb { low: min(from, height), high: max(from, height) }
  })
}

fn Strip.add_sliver(self, number: Size, survey: Survey, climbs: [Climb], last_try: [F32]) {
  sliver = gpu.Buffer.of(
    List.filled_by(paper_height, y => texel_at(survey, climbs, last_try, (F32(y) + 0.5) / 2))
  )
  @paper.fill_part(number % full_capacity, 0, 1, paper_height, (_, y) => sliver.items()[y])
}

fn texel_at(survey: Survey, climbs: [Climb], last_try: [F32], height: F32) -> Rgba {
  row = ((1 - height / survey.level) * F32(rows)).to_int_clamped(0, rows - 1)
  line = climbs.sum(climb => glow(height - height.clamp(climb.low, climb.high), line_width))
  dashed = last_try.sum(boundary => glow(height - boundary, 0.75))
  rgba(survey.profile[row], line, if height < survey.level { 1 } else { 0 }, dashed)
}

pub fn Strip.draw(self, edit pass: RenderPass, history: History, looking_at: MomentIndex?) {
  (chart, shown) = (history.chart, history.shown(looking_at))
  right = strip_right(pass.camera)
  pitch = (right - strip_left) * chart.pitch()
  now_x = strip_x(pass.camera, chart.place_of(chart.surveys_taken()))
  (oldest, count) = (F32(chart.slid_off % full_capacity), F32(chart.entries.size))

  // To the left of this, the paper may still have the lines of a try that has been replaced.
  parting_x = strip_x(pass.camera, chart.place_of(history.last_try?.surveys_shared else 0))

  bounds = box(vec2(strip_left, -full_level) - strip_margin, vec2(right, strip_foot) + strip_margin)
  draw_within(edit pass, bounds, at => {
    along = (at.x - strip_left) / pitch
    up = (-at.y).clamp(0.25, full_level - 0.25) / full_level
    texel = read_paper(@paper, oldest, count, along, up)
    line = widened(along, pitch, place => read_paper(@paper, oldest, count, place, up).g)
    written = coverage(at.x - now_x)
    with_dashes(
      paper_color(at, texel, max(texel.g, line), right, written),
      at,
      texel.a,
      max(parting_x, strip_left),
      now_x,
    )
  })

  shown_x = strip_x(pass.camera, chart.place_of(shown.surveys_taken()))
  if looking_at is not none { draw_cursor(edit pass, shown_x) }
  draw_bars(edit pass, chart)
  draw_pointers(edit pass, shown.boundaries, shown_x)
  draw_marks(edit pass, chart)
}

// `along` is in surveys from the oldest, which is in that column of the paper.
inline fn read_paper(paper: Texture, oldest: F32, count: F32, along: F32, up: F32) -> Rgba {
  paper.sample(vec2((oldest + max(min(along, count - 0.5), 0.5)) / F32(full_capacity), up))
}

// The paper gives a line its thickness up and down. A survey may be far thinner than a pixel, so a
// steep one needs the same to its left and right, from the middle of every survey that's near.
inline fn widened(along: F32, pitch: F32, line_at: pure fn(F32) -> F32) -> F32 {
  stride = 1 / (pitch / 0.25).ceil()
  reach = 1.5 * line_width / pitch
  var most: F32 = 0, place = ((along - reach - 0.5) / stride).ceil() * stride + 0.5
  while place < along + reach {
    most = max(most, line_at(place) * glow((place - along) * pitch, line_width))
    place += stride
  }

  most
}

fn paper_color(at: Vec2, texel: Rgba, line: F32, right: F32, written: F32) -> Rgba {
  size = vec2(right - strip_left, full_level)
  outside = rounded_box(at - vec2(strip_left, -full_level) - size / 2, size / 2, 1)
  foot = vec2(0, strip_foot / 2)
  outside_frame = rounded_box(
    at - vec2(strip_left, -full_level) - size / 2 - foot,
    size / 2 + foot,
    1,
  ) - frame_gap
  drink = latte_color(texel.r) * (0.8 - 0.4 * smoothstep(0, 0.4, line))

  // A line is still white where it falls between two rows of a phone's pixels.
  ink = drink.mix(white, smoothstep(0.55, 0.88, line) * 0.9)
  backing = paint(
    paint(transparent, black, coverage(outside_frame) * 0.85),
    frame_color,
    glow(outside_frame, 0.25) * 0.6,
  )
  paint(backing, ink, coverage(outside) * texel.b * written)
}

// They're laid out from the newest edge, so that there's always one there. Each has a dark rim, so
// that it shows against the milk too.
fn with_dashes(under: Rgba, at: Vec2, line: F32, from_x: F32, to_x: F32) -> Rgba {
  along = abs(fract((to_x - at.x + 1.2) / dash_period) - 0.5) * dash_period
  is_written = coverage(max(from_x - at.x, at.x - to_x))
  rim = smoothstep(0.05, 0.3, line) * coverage(along - 1.7) * is_written
  dash = smoothstep(0.4, 0.7, line) * coverage(along - 1.4) * is_written
  paint(paint(under, backing_color, rim * 0.75), last_try_color, dash)
}

data Stroke { from: Vec2, to: Vec2, color: Rgb }

// A bar's round ends are within its time, unless that's so brief that it's only a dot.
fn draw_bars(edit pass: RenderPass, chart: Chart) {
  // The rows are evenly spaced between the paper and the frame.
  row_height = (strip_foot + frame_gap) / F32(Deed.all.size + 1)
  strokes = chart.bars().map(bar => {
    y = (F32(Int(bar.deed)) + 1) * row_height
    (from, to) = (strip_x(pass.camera, bar.from), strip_x(pass.camera, bar.to))
    inset = min(bar_radius, (to - from) / 2)
    Stroke { from: vec2(from + inset, y), to: vec2(to - inset, y), color: color_of(bar.deed) }
  })

  pass.draw_quads(
    gpu.Buffer.of(strokes),
    :alpha,
    stroke => box(stroke.from - 1, stroke.to + 1),
    (pixel, stroke) => {
      stroke.color.with_alpha(
        coverage(segment(pixel.position_2d(), stroke.from, stroke.to) - bar_radius)
      )
    },
  )
}

// It has a dark edge, so that it shows against the milk too.
fn draw_cursor(edit pass: RenderPass, x: F32) {
  (top, bottom) = (vec2(x, -full_level - 2), vec2(x, strip_foot))
  draw_within(edit pass, Quad.stroke(top, bottom, 4), at => {
    outline = min(segment(at, top, bottom) - 0.45, (at - top).length() - 2)
    paint(
      paint(transparent, backing_color, coverage(outline - 0.6)),
      cursor_color,
      coverage(outline),
    )
  })
}

// Each counted boundary has a pointer beside the glass, and one on the strip at the time that's
// shown.
fn draw_pointers(edit pass: RenderPass, boundaries: [F32], shown_x: F32) {
  tips = boundaries.flat_map(height => [
    vec2(outer_half_width + 1, -height),
    vec2(shown_x + 0.5, -height),
  ])
  pass.draw_quads(
    gpu.Buffer.of(tips),
    :alpha,
    tip => Quad.square(tip, 4),
    (pixel, tip) => {
      at = pixel.position_2d() - tip
      white.with_alpha(coverage(max(abs(at.y) - at.x * 0.4, at.x - 3)) * 0.8)
    },
  )
}

// A badge's `age` is in surveys.
data Badge { is_birth: Bool, at: Vec2, age: F32 }

fn draw_marks(edit pass: RenderPass, chart: Chart) {
  var badges = List<Badge>()
  for i, entry in chart.entries {
    for happening in entry.survey.happenings {
      badges.push(Badge {
        is_birth: happening.change is :birth,
        at: vec2(strip_x(pass.camera, chart.place_of(chart.slid_off + i + 1)), -happening.height),
        age: F32(chart.entries.size - i - 1),
      })
    }
  }

  pass.draw_quads(
    gpu.Buffer.of(badges),
    :premultiplied,
    badge => Quad.square(badge.at, 7),
    (pixel, badge) => badge.color_at(pixel.position_2d()),
  )
}

// A new badge is larger for a moment, to catch the eye.
fn Badge.color_at(self, place: Vec2) -> Rgba {
  at = (place - @at) / (1 + 0.7 * smoothstep(10, 0, @age))
  backing = paint(transparent, backing_color, coverage(at.length() - 2.3))
  if @is_birth {
    paint(
      backing,
      birth_color,
      coverage((sqrt(abs(at.x) + 0.2) + sqrt(abs(at.y) + 0.2) - 1.95) * 1.5),
    )
  } else {
    paint(backing, merger_color, coverage(abs(at.length() - 1.3) - 0.45))
  }
}
