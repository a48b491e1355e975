// Draws the strip beside the glass: its paper in a frame, the last try's dashes, and then its
// marks.
import graphics { RenderPass }
import shading { Rgba, Vec2, abs, black, fract, smoothstep, srgb, transparent, vec2, white }
import ../history { History, MomentIndex }
import ./layout {
  box, full_level, strip_foot, strip_frame_gap, strip_left, strip_margin, strip_right, strip_x,
}
import ./liquid { latte_color }
import ./paper { Paper, Texel, line_width, stretch_of }
import ./shapes { coverage, draw_within, glow, paint, rounded_box }
import ./strip_marks { backing_color, draw_badges, draw_bars, draw_cursor, draw_pointers }

const frame_color = srgb(0xa98a5c)

// This matches the key in style.css.
const last_try_color = srgb(0xff5c9e)

// This is from the start of one dash to the start of the next.
const dash_period: F32 = 5

pub fn draw(edit pass: RenderPass, paper: Paper, history: History, looking_at: MomentIndex?) {
  (chart, shown) = (history.chart, history.shown(looking_at))
  shown_x = strip_x(pass.camera, chart.place_of(shown.surveys_taken()))
  draw_paper(edit pass, paper, history)
  if looking_at is not none { draw_cursor(edit pass, shown_x) }
  draw_bars(edit pass, chart)
  draw_pointers(edit pass, shown.boundaries, shown_x)
  draw_badges(edit pass, chart)
}

fn draw_paper(edit pass: RenderPass, paper: Paper, history: History) {
  chart = history.chart
  right = strip_right(pass.camera)
  pitch = (right - strip_left) * chart.pitch()
  now_x = strip_x(pass.camera, chart.place_of(chart.surveys_taken()))
  stretch = stretch_of(chart)

  // To the left of this, the paper may still have the lines of a try that has been replaced.
  parting_x = strip_x(pass.camera, chart.place_of(history.last_try?.surveys_shared else 0))

  bounds = box(vec2(strip_left, -full_level) - strip_margin, vec2(right, strip_foot) + strip_margin)
  draw_within(edit pass, bounds, at => {
    along = (at.x - strip_left) / pitch
    up = (-at.y).clamp(0.25, full_level - 0.25) / full_level
    texel = paper.read_at(stretch, along, up)
    line = widened(along, pitch, place => paper.read_at(stretch, place, up).line)
    written = coverage(at.x - now_x)
    with_dashes(
      paper_color(at, texel, max(texel.line, line), right, written),
      at,
      texel.last_try_line,
      max(parting_x, strip_left),
      now_x,
    )
  })
}

// The paper gives a line its thickness up and down. A survey may be far thinner than a pixel, so a
// steep one needs the same to its left and right, from the middle of every survey that's near.
inline fn widened(along: F32, pitch: F32, line_at: pure fn(F32) -> F32) -> F32 {
  stride = 1 / (pitch / 0.25).ceil()
  reach = 1.5 * line_width / pitch
  var most: F32 = 0, place = ((along - reach - 0.5) / stride).ceil() * stride + 0.5
  while place < along + reach {
    most = max(most, line_at(place) * glow((place - along) * pitch, line_width))
    place += stride
  }

  most
}

fn paper_color(at: Vec2, texel: Texel, line: F32, right: F32, written: F32) -> Rgba {
  size = vec2(right - strip_left, full_level)
  outside = rounded_box(at - vec2(strip_left, -full_level) - size / 2, size / 2, 1)
  foot = vec2(0, strip_foot / 2)
  outside_frame = rounded_box(
    at - vec2(strip_left, -full_level) - size / 2 - foot,
    size / 2 + foot,
    1,
  ) - strip_frame_gap
  drink = latte_color(texel.strength) * (0.8 - 0.4 * smoothstep(0, 0.4, line))

  // A line is still white where it falls between two rows of a phone's pixels.
  ink = drink.mix(white, smoothstep(0.55, 0.88, line) * 0.9)
  backing = paint(
    paint(transparent, black, coverage(outside_frame) * 0.85),
    frame_color,
    glow(outside_frame, 0.25) * 0.6,
  )
  paint(backing, ink, coverage(outside) * texel.liquid * written)
}

// They're laid out from the newest edge, so that there's always one there. Each has a dark rim, so
// that it shows against the milk too.
fn with_dashes(under: Rgba, at: Vec2, line: F32, from_x: F32, to_x: F32) -> Rgba {
  along = abs(fract((to_x - at.x + 1.2) / dash_period) - 0.5) * dash_period
  is_written = coverage(max(from_x - at.x, at.x - to_x))
  rim = smoothstep(0.05, 0.3, line) * coverage(along - 1.7) * is_written
  dash = smoothstep(0.4, 0.7, line) * coverage(along - 1.4) * is_written
  paint(paint(under, backing_color, rim * 0.75), last_try_color, dash)
}
