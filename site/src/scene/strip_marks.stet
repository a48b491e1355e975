// What's drawn over the strip's paper: bars for what she did, the cursor, a pointer for each
// boundary, and a badge for each change, which is a star for a birth and a ring for a merger.
import gpu
import graphics { RenderPass }
import shading { Quad, Rgb, Rgba, Vec2, abs, smoothstep, sqrt, srgb, transparent, vec2, white }
import ../chart { Chart, Deed }
import ./layout { box, full_level, outer_half_width, strip_foot, strip_frame_gap, strip_x }
import ./shapes { coverage, draw_within, paint, segment }

// These match the key in style.css.
const birth_color = srgb(0xffd23f)
const merger_color = srgb(0x5fd4f0)

table color_of(deed: Deed) -> Rgb {
  :pour => srgb(0xd9964a)
  :stir => srgb(0xb79cff)
  :ice  => srgb(0x9fdcff)
  :hand => srgb(0xff6b52)
  :warm => srgb(0x7ed987)
}

// This goes behind a mark, so that it shows against the milk too.
pub const backing_color = srgb(0x1c110a)
const cursor_color = srgb(0xf4e8d5)

const bar_radius: F32 = 0.7

data Stroke { from: Vec2, to: Vec2, color: Rgb }

// A bar's round ends are within its time, unless that's so brief that it's only a dot.
pub fn draw_bars(edit pass: RenderPass, chart: Chart) {
  // The rows are evenly spaced between the paper and the frame.
  row_height = (strip_foot + strip_frame_gap) / F32(Deed.all.size + 1)
  strokes = chart.bars().map(bar => {
    y = (F32(Int(bar.deed)) + 1) * row_height
    (from, to) = (strip_x(pass.camera, bar.from), strip_x(pass.camera, bar.to))
    inset = min(bar_radius, (to - from) / 2)
    Stroke { from: vec2(from + inset, y), to: vec2(to - inset, y), color: color_of(bar.deed) }
  })

  pass.draw_quads(
    gpu.Buffer.of(strokes),
    :alpha,
    stroke => box(stroke.from - 1, stroke.to + 1),
    (pixel, stroke) => {
      stroke.color.with_alpha(
        coverage(segment(pixel.position_2d(), stroke.from, stroke.to) - bar_radius)
      )
    },
  )
}

// It has a dark edge, so that it shows against the milk too.
pub fn draw_cursor(edit pass: RenderPass, x: F32) {
  (top, bottom) = (vec2(x, -full_level - 2), vec2(x, strip_foot))
  draw_within(edit pass, Quad.stroke(top, bottom, 4), at => {
    outline = min(segment(at, top, bottom) - 0.45, (at - top).length() - 2)
    paint(
      paint(transparent, backing_color, coverage(outline - 0.6)),
      cursor_color,
      coverage(outline),
    )
  })
}

// Each counted boundary has a pointer beside the glass, and one on the strip at the time that's
// shown.
pub fn draw_pointers(edit pass: RenderPass, boundaries: [F32], shown_x: F32) {
  tips = boundaries.flat_map(height => [
    vec2(outer_half_width + 1, -height),
    vec2(shown_x + 0.5, -height),
  ])
  pass.draw_quads(
    gpu.Buffer.of(tips),
    :alpha,
    tip => Quad.square(tip, 4),
    (pixel, tip) => {
      at = pixel.position_2d() - tip
      white.with_alpha(coverage(max(abs(at.y) - at.x * 0.4, at.x - 3)) * 0.8)
    },
  )
}

// A badge's `age` is in surveys.
data Badge { is_birth: Bool, at: Vec2, age: F32 }

pub fn draw_badges(edit pass: RenderPass, chart: Chart) {
  var badges = List<Badge>()
  for i, entry in chart.entries {
    for happening in entry.survey.happenings {
      badges.push(Badge {
        is_birth: happening.change is :birth,
        at: vec2(strip_x(pass.camera, chart.place_of(chart.slid_off + i + 1)), -happening.height),
        age: F32(chart.entries.size - i - 1),
      })
    }
  }

  pass.draw_quads(
    gpu.Buffer.of(badges),
    :premultiplied,
    badge => Quad.square(badge.at, 7),
    (pixel, badge) => badge.color_at(pixel.position_2d()),
  )
}

// A new badge is larger for a moment, to catch the eye.
fn Badge.color_at(self, place: Vec2) -> Rgba {
  at = (place - @at) / (1 + 0.7 * smoothstep(10, 0, @age))
  backing = paint(transparent, backing_color, coverage(at.length() - 2.3))
  if @is_birth {
    paint(
      backing,
      birth_color,
      coverage((sqrt(abs(at.x) + 0.2) + sqrt(abs(at.y) + 0.2) - 1.95) * 1.5),
    )
  } else {
    paint(backing, merger_color, coverage(abs(at.length() - 1.3) - 0.45))
  }
}
