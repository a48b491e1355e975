// Chooses the times that are written under the strip. Its scale is uneven, since the clock runs
// slowly while the liquid is fast, so each part of it gets the roundest times that fit there.
import ./chart { Chart }

// Each is a multiple of the next, so the times only thin out as the strip squeezes.
const intervals: [Int; 9] = [1920, 960, 480, 240, 120, 60, 30, 15, 5]

// These are in pixels. The last one keeps a time from running out of the window.
const character_width = 8
const right_margin = 6

// `x` is the middle of the time, in pixels from the strip's left.
pub data Label { key seconds: Int, x: Int }

// `width` is the strip's, in pixels.
pub fn labels(chart: Chart, width: Int) -> List<Label> {
  spec least_gap = if chart.end_seconds().to_int_clamped() < 6000 { 40 } else { 48 }
  claim every j in 0..result.size {
    every i in 0..j { (result[j].x - result[i].x).abs() >= least_gap }
  }

  (first, last) =
    (chart.start_seconds.ceil().to_int_clamped(), chart.end_seconds().to_int_clamped())
  gap = character_width * (if last < 100 * 60 { "00:00".size } else { "000:00".size })
  var chosen = List<Label>()
  for interval in intervals {
    for multiple in first.ceil_div(interval)..=last / interval {
      seconds = multiple * interval
      x = x_of(chart, seconds, width)
      if x > width - right_margin or chosen.any(other => (other.x - x).abs() < gap) { continue }

      // An odd time isn't squeezed in where others of its kind wouldn't fit, unless it's needed.
      (before, after) =
        (x_of(chart, seconds - interval, width), x_of(chart, seconds + interval, width))
      if max(x - before, after - x) >= gap or chosen.size < 2 { chosen.push(Label { seconds, x }) }
    }
  }

  chosen
}

fn x_of(chart: Chart, seconds: Int, width: Int) -> Int {
  (chart.place_at(F64(seconds)) * F32(width)).round().to_int_clamped()
}
