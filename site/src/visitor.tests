// How the page's tests open the café, and point and look at places in its scene.
import shading { Camera2d, Vec2, vec2 }
import test_tabs { BrowserTab, becomes_true, css, open_blank_tab, role, wait }
import ./scene/layout

pub data Color { r: Int, g: Int, b: Int }

pub fn Color.is_milk(self) -> Bool { @r > 220 and @b > 180 }
pub fn Color.is_coffee(self) -> Bool { 40 < @r < 190 and @r > @g + 10 and @g > @b }
pub fn Color.is_steam(self) -> Bool { @b > 72 and @b > @r }
pub fn Color.is_wall(self) -> Bool { @r < 100 and @g > @r }
pub fn Color.is_white(self) -> Bool { @b > 190 and (@r - @b).abs() < 20 }
pub fn Color.is_gold(self) -> Bool { @r > 210 and @g > 170 and @b < 90 }
pub fn Color.is_blue(self) -> Bool { @b > 130 and @b > @r + 30 }
pub fn Color.is_skin(self) -> Bool { @r > 160 and @r > @g + 35 }

pub fn open_cafe() -> BrowserTab {
  tab = open_blank_tab()
  tab.add_gpu()
  tab.resize(1000, 560)
  tab.set_frame_rate(10)
  tab.visit("/")
  wait(300ms)
  tab
}

// Drawing in software is slow, so only the last two frames are drawn.
pub fn watch(tab: BrowserTab, time: Duration) {
  tab.set_gpu_drawing(false)
  wait(time - 200ms)
  tab.set_gpu_drawing(true)
  wait(200ms)
}

pub fn is_looking_back(tab: BrowserTab) -> Bool { tab.has_text(role(:status), "You're looking back") }

// The camera moves in soon after the jug empties. Pour is always disabled while she looks back, and
// in these tests only the first moment has a jug.
pub fn camera_of(tab: BrowserTab) -> Camera2d {
  canvas = tab.bounding_box(css("canvas"))
  has_jug = if is_looking_back(tab) { seconds_on_clock(tab) == 0 } else { tab.is_enabled(css(".pour")) }
  layout.camera(F32(canvas.width / canvas.height), if has_jug { 0 } else { 1 })
}

// Where a place in the scene is on the canvas.
fn pixel(tab: BrowserTab, place: Vec2) -> (F64, F64) {
  (canvas, camera) = (tab.bounding_box(css("canvas")), camera_of(tab))
  uv = ((place - camera.top_left) / camera.size).to_f64()
  (uv.x * canvas.width, uv.y * canvas.height)
}

pub fn color(tab: BrowserTab, x: F32, y: F32) -> Color {
  (across, down) = pixel(tab, vec2(x, y))
  seen = tab.color_at(css("canvas"), across, down)
  Color { r: seen.r, g: seen.g, b: seen.b }
}

pub fn point(tab: BrowserTab, x: F32, y: F32) {
  (across, down) = pixel(tab, vec2(x, y))
  tab.point_at(css("canvas"), across, down)
}

pub fn touch(tab: BrowserTab, finger: Int, place: Vec2) {
  (across, down) = pixel(tab, place)
  tab.finger_down(css("canvas"), across, down, finger: finger)
}

pub fn slide(tab: BrowserTab, finger: Int, place: Vec2) {
  (across, down) = pixel(tab, place)
  tab.finger_move(css("canvas"), across, down, finger: finger)
}

pub fn figure(tab: BrowserTab, selector: Str) -> F64 {
  tab.texts(css(selector))[0].cut(' ').0.to_float() else panic("that isn't a number")
}

pub fn seconds_on_clock(tab: BrowserTab) -> Int {
  parts = tab.texts(css(".clock"))[0].split(':').list().filter_map(part => part.to_int())
  60 * parts[0] + parts[1]
}

// The middle of each run of matching colors, going down a line through the glass's height.
pub fn runs_down(tab: BrowserTab, x: F32, matches: fn(Color) -> Bool) -> List<F32> {
  // This is about a pixel, since the strip's lines are only two pixels thick.
  stride: F32 = 0.34
  var middles = List<F32>(), length: F32 = 0
  for k in 0..400 {
    y = F32(k) * stride - 136
    if matches(color(tab, x, y)) {
      length += stride
    } else if length > 0 {
      middles.push(y - (length + stride) / 2)
      length = 0
    }
  }

  middles
}

// Lets the world run until a figure goes up, and then draws it.
pub fn watch_for_next(tab: BrowserTab, selector: Str) {
  before = figure(tab, selector)
  tab.set_gpu_drawing(false)
  expect becomes_true(90s, () => figure(tab, selector) > before)
  watch(tab, 200ms)
}

// Lets the world run, undrawn, until its clock first says at least this.
pub fn run_to(tab: BrowserTab, minutes: Int, seconds: Int) {
  tab.set_gpu_drawing(false)
  while seconds_on_clock(tab) < 60 * minutes + seconds - 20 { wait(500ms) }
  while seconds_on_clock(tab) < 60 * minutes + seconds { wait(100ms) }
}

// The figures in the heading, and then those above the strip.
pub fn figures(tab: BrowserTab) -> List<Text> { tab.texts(css("dd, .key span")) }
