// What's drawn on the strip: its stars, rings, times, lines and bars.
import shading { vec2 }
import test_tabs { BrowserTab, css, wait }
import ../chart { Deed }
import ./helpers/first_glass { first_births, first_mergers, x_of }
import ./helpers/pixels { Color, bars_at, runs_down }
import ./helpers/pointing { along_strip, pixel, point }
import ./helpers/reading { seconds_on_clock }
import ./helpers/visitor { go_on_from, look_back_at, open_cafe, run_to, try_again_with, watch }

with test_tabs

// How many things of a color are on the strip at those times, each at a height of its own.
fn count_marks(tab: BrowserTab, times: [Int], now: Int, matches: fn(Color) -> Bool) -> Int {
  var heights = List<F32>()
  for seconds in times {
    for y in runs_down(tab, x_of(tab, seconds, now), matches, stride: 0.8) {
      if heights.all(seen => (seen - y).abs() > 4) { heights.push(y) }
    }
  }

  heights.size
}

test "the strip has every star and ring, and its times in their places, while she looks back" {
  set_time_limit(15m)
  tab = open_cafe()
  run_to(tab, 12, 10)
  look_back_at(tab, 3, 0)
  watch(tab, 200ms)
  expect count_marks(tab, first_births, 730, seen => seen.is_gold()) == 7
  expect count_marks(tab, first_mergers, 730, seen => seen.is_blue()) == 2
  expect tab.texts(css(".axis span")) == ["0:00", "0:30", "2:00", "4:00", "6:00", "8:00", "10:00"]
  for minutes in [2, 6, 10] {
    label = tab.bounding_box(css(".axis span", text: "{minutes}:00"))
    (across, _) = pixel(tab, vec2(x_of(tab, 60 * minutes, 730), 0))
    expect (label.x + label.width / 2.0 - across).abs() < 2.5
  }
}

type Pixel = (Int, Int)

fn pixel_at(tab: BrowserTab, x: F32, y: F32) -> Pixel {
  (across, down) = pixel(tab, vec2(x, y))
  (across.to_int_clamped(), down.to_int_clamped())
}

// The pixels of a color that are within so many of this one, across and down.
fn pixels_near(tab: BrowserTab, at: Pixel, reach: Int, matches: fn(Color) -> Bool) -> List<Pixel> {
  var found = List<Pixel>()
  for x in at.0 - reach..=at.0 + reach {
    for y in at.1 - reach..=at.1 + reach {
      seen = tab.color_at(css("canvas"), F64(x), F64(y))
      if matches(Color { r: seen.r, g: seen.g, b: seen.b }) { found.push((x, y)) }
    }
  }

  found
}

// Follows a line from its star, by white pixels that touch, and says where it ends.
fn end_of_line(tab: BrowserTab, star: Pixel) -> Text {
  (edge, _) = pixel_at(tab, along_strip(tab, 1), 0)
  var line = pixels_near(tab, star, 6, seen => seen.is_white()), done = 0
  while done < line.size {
    if line[done].0 >= edge - 1 { return "edge" }
    for next in pixels_near(tab, line[done], 1, seen => seen.is_white()) { line.push_unique(next) }
    done += 1
  }

  last = line.last() else return "nowhere"
  if pixels_near(tab, last, 4, seen => seen.is_blue()).is_empty() { "a gap" } else { "ring" }
}

test "on a phone, each line is unbroken, however fast the ice makes it climb" {
  set_time_limit(20m)
  tab = open_cafe()
  tab.resize(390, 800)
  run_to(tab, 5, 0)
  tab.click("Ice")
  run_to(tab, 14, 0)
  watch(tab, 200ms)
  var stars = List<Pixel>()
  for seconds in first_births {
    x = x_of(tab, seconds, seconds_on_clock(tab))
    for y in runs_down(tab, x, seen => seen.is_gold()) {
      star = pixel_at(tab, x, y)
      if stars.all(other => (other.1 - star.1).abs() > 6) { stars.push(star) }
    }
  }

  expect stars.sorted_by(star => star.1).map(star => end_of_line(tab, star))
    == ["edge", "edge", "ring", "edge", "ring", "ring", "ring"]
}

test "things that are done at once each have a bar, and so has a stir between two surveys" {
  set_time_limit(15m)
  tab = open_cafe()
  tab.set_gpu_drawing(false)
  expect tab.texts(css(".bars-key li")) == ["pour", "stir", "ice", "hand", "keep warm"]
  tab.click("Ice")
  tab.click("Warm hand")
  point(tab, 0, -50)
  tab.pointer_down()
  wait(2s)
  tab.pointer_up()
  for label in ["Ice", "Warm hand", "Stop"] { tab.click(label) }
  wait(2s)
  point(tab, 0, -50)
  tab.pointer_down()
  wait(100ms)
  tab.pointer_up()
  watch(tab, 2s)

  // There's room for a hundred surveys, and five are taken each second. The stir is in the 22nd.
  expect bars_at(tab, along_strip(tab, 0.08)) == [:pour, :stir, :ice, :hand]
  expect [0.16, 0.26].all(share => bars_at(tab, along_strip(tab, F32(share))).is_empty())
  expect bars_at(tab, along_strip(tab, 0.215)) == [:stir]
}

test "the ice has a bar for as long as it's held, which goes when she goes on from before it" {
  set_time_limit(20m)
  tab = open_cafe()
  try_again_with(tab, "Ice")
  run_to(tab, 14, 0)
  watch(tab, 200ms)
  for (seconds, bars) in [(296, 0), (312, 1), (830, 1)] {
    expect bars_at(tab, x_of(tab, seconds, 842)) == List.filled(bars, Deed.ice)
  }

  expect bars_at(tab, along_strip(tab, 0.04)) == [:pour]
  go_on_from(tab, 4, 0)
  watch(tab, 200ms)
  expect bars_at(tab, along_strip(tab, 0.99)).is_empty()
}

test "Keep warm has a bar for as long as it's on, and none on a later try without it" {
  set_time_limit(20m)
  tab = open_cafe()
  try_again_with(tab, "Keep warm")
  run_to(tab, 14, 0)
  watch(tab, 200ms)
  for (seconds, bars) in [(296, 0), (308, 1), (570, 1), (841, 1)] {
    expect bars_at(tab, x_of(tab, seconds, 844)) == List.filled(bars, Deed.warm)
  }

  go_on_from(tab, 4, 0)
  run_to(tab, 8, 43)
  watch(tab, 200ms)
  expect [308, 400, 520].all(seconds => bars_at(tab, x_of(tab, seconds, 525)).is_empty())
}
