// Reads the colors that are drawn at places in the scene.
import shading { vec2 }
import test_tabs { BrowserTab, css }
import ../../chart { Deed }
import ./pointing { along_strip, pixel }

pub data Color { r: Int, g: Int, b: Int }

pub fn Color.is_milk(self) -> Bool { @r > 220 and @b > 180 }
pub fn Color.is_coffee(self) -> Bool { 40 < @r < 190 and @r > @g + 10 and @g > @b }
pub fn Color.is_steam(self) -> Bool { @b > 72 and @b > @r }
pub fn Color.is_wall(self) -> Bool { @r < 100 and @g > @r }
pub fn Color.is_white(self) -> Bool { @b > 190 and (@r - @b).abs() < 20 }
pub fn Color.is_gold(self) -> Bool { @r > 210 and @g > 170 and @b < 90 }
pub fn Color.is_blue(self) -> Bool { @b > 130 and @b > @r + 30 }
pub fn Color.is_pink(self) -> Bool { @r > 200 and @b > @g + 30 }
pub fn Color.is_skin(self) -> Bool { @r > 160 and @r > @g + 35 }

pub fn color(tab: BrowserTab, x: F32, y: F32) -> Color {
  (across, down) = pixel(tab, vec2(x, y))
  seen = tab.color_at(css("canvas"), across, down)
  Color { r: seen.r, g: seen.g, b: seen.b }
}

// The middle of each run of matching colors, going down a line through the glass's height. The
// usual stride is about a pixel, since the strip's lines are only two pixels thick.
pub fn runs_down(
  tab: BrowserTab,
  x: F32,
  matches: fn(Color) -> Bool,
  stride: F32 = 0.34,
) -> List<F32> {
  var middles = List<F32>(), length: F32 = 0
  for k in 0..(136 / stride).round().to_int_clamped() {
    y = F32(k) * stride - 136
    if matches(color(tab, x, y)) {
      length += stride
    } else if length > 0 {
      middles.push(y - (length + stride) / 2)
      length = 0
    }
  }

  middles
}

// Which bars there are at a place across the scene. Each has its own row and its own color.
pub fn bars_at(tab: BrowserTab, x: F32) -> List<Deed> {
  Deed.all.filter(deed => {
    seen = color(tab, x, F32(Int(deed) + 1) * 10 / 6)
    match deed {
      :pour => seen.r > 150 and seen.r > seen.g > seen.b + 40
      :stir => seen.b > 150 and seen.b > seen.r > seen.g
      :ice => seen.b > 150 and seen.b > seen.g > seen.r
      :hand => seen.r > 150 and seen.r > seen.g + 90
      :warm => seen.g > 150 and seen.g > seen.r + 50 and seen.g > seen.b + 50
    }
  })
}

// Samples of the whole scene, with most of them in the glass.
pub fn picture(tab: BrowserTab) -> List<Color> {
  List.filled_by(120, k => color(tab, F32(k % 12 * 9 - 45), F32(k) * -1.3))
}

pub fn strip_picture(tab: BrowserTab) -> List<Color> {
  (left, right) = (along_strip(tab, 0), along_strip(tab, 1))
  List.filled_by(270, k => color(tab, left + (right - left) * F32(k % 7 + 1) / 20, F32(k) / -2))
}

// The heights of the dashed lines within half a dash or so of a place on the strip.
pub fn dashes_near(tab: BrowserTab, x: F32) -> List<F32> {
  newest = along_strip(tab, 1) - 1.3
  runs_down(tab, newest - 5 * ((newest - x) / 5).round(), seen => seen.is_pink())
}
