// How the page's tests open the café, and point and look at places in its scene.
import shading { Camera2d, Vec2, vec2 }
import test_tabs { BoundingBox, BrowserTab, becomes_true, css, open_blank_tab, role, wait }
import ./chart { Deed }
import ./scene/layout { counter_y, outer_half_width, rim_y }

pub data Color { r: Int, g: Int, b: Int }

pub fn Color.is_milk(self) -> Bool { @r > 220 and @b > 180 }
pub fn Color.is_coffee(self) -> Bool { 40 < @r < 190 and @r > @g + 10 and @g > @b }
pub fn Color.is_steam(self) -> Bool { @b > 72 and @b > @r }
pub fn Color.is_wall(self) -> Bool { @r < 100 and @g > @r }
pub fn Color.is_white(self) -> Bool { @b > 190 and (@r - @b).abs() < 20 }
pub fn Color.is_gold(self) -> Bool { @r > 210 and @g > 170 and @b < 90 }
pub fn Color.is_blue(self) -> Bool { @b > 130 and @b > @r + 30 }
pub fn Color.is_pink(self) -> Bool { @r > 200 and @b > @g + 30 }
pub fn Color.is_skin(self) -> Bool { @r > 160 and @r > @g + 35 }

pub fn open_cafe(width: Int = 1000, height: Int = 560, has_touch: Bool = false) -> BrowserTab {
  tab = open_blank_tab()
  tab.add_gpu()
  if has_touch { tab.add_touch_screen() }
  tab.resize(width, height)
  tab.set_frame_rate(10)
  tab.visit("/")
  wait(300ms)
  tab
}

// Drawing in software is slow, so only the last two frames are drawn.
pub fn watch(tab: BrowserTab, time: Duration) {
  tab.set_gpu_drawing(false)
  wait(time - 200ms)
  tab.set_gpu_drawing(true)
  wait(200ms)
}

pub fn is_looking_back(tab: BrowserTab) -> Bool {
  tab.has_text(role(:status), "You're looking back")
}

// The camera moves in soon after the jug empties. Pour is always disabled while she looks back, and
// in these tests only the first moment has a jug.
pub fn camera_of(tab: BrowserTab) -> Camera2d {
  canvas = tab.bounding_box(css("canvas"))
  has_jug = if is_looking_back(tab) {
    seconds_on_clock(tab) == 0
  } else {
    tab.is_enabled(css(".pour"))
  }

  layout.camera(F32(canvas.width / canvas.height), if has_jug { 0 } else { 1 })
}

// Where a place in the scene is on the canvas.
pub fn pixel(tab: BrowserTab, place: Vec2) -> (F64, F64) {
  (canvas, camera) = (tab.bounding_box(css("canvas")), camera_of(tab))
  uv = ((place - camera.top_left) / camera.size).to_f64()
  (uv.x * canvas.width, uv.y * canvas.height)
}

pub fn color(tab: BrowserTab, x: F32, y: F32) -> Color {
  (across, down) = pixel(tab, vec2(x, y))
  seen = tab.color_at(css("canvas"), across, down)
  Color { r: seen.r, g: seen.g, b: seen.b }
}

pub fn point(tab: BrowserTab, x: F32, y: F32) {
  (across, down) = pixel(tab, vec2(x, y))
  tab.point_at(css("canvas"), across, down)
}

// The camera stays close for as long as the strip is held, whichever moment is shown.
pub fn point_in_close_up(tab: BrowserTab, x: F32, y: F32) {
  canvas = tab.bounding_box(css("canvas"))
  camera = layout.camera(F32(canvas.width / canvas.height), 1)
  uv = ((vec2(x, y) - camera.top_left) / camera.size).to_f64()
  tab.point_at(css("canvas"), uv.x * canvas.width, uv.y * canvas.height)
}

pub fn touch(tab: BrowserTab, finger: Int, place: Vec2) {
  (across, down) = pixel(tab, place)
  tab.finger_down(css("canvas"), across, down, finger: finger)
}

pub fn slide(tab: BrowserTab, finger: Int, place: Vec2) {
  (across, down) = pixel(tab, place)
  tab.finger_move(css("canvas"), across, down, finger: finger)
}

pub fn figure(tab: BrowserTab, selector: Str) -> F64 {
  tab.texts(css(selector))[0].cut(' ').0.to_float() else panic("that isn't a number")
}

pub fn seconds_on_clock(tab: BrowserTab) -> Int {
  parts = tab.texts(css(".clock"))[0].split(':').list().filter_map(part => part.to_int())
  60 * parts[0] + parts[1]
}

// The middle of each run of matching colors, going down a line through the glass's height. The
// usual stride is about a pixel, since the strip's lines are only two pixels thick.
pub fn runs_down(
  tab: BrowserTab,
  x: F32,
  matches: fn(Color) -> Bool,
  stride: F32 = 0.34,
) -> List<F32> {
  var middles = List<F32>(), length: F32 = 0
  for k in 0..(136 / stride).round().to_int_clamped() {
    y = F32(k) * stride - 136
    if matches(color(tab, x, y)) {
      length += stride
    } else if length > 0 {
      middles.push(y - (length + stride) / 2)
      length = 0
    }
  }

  middles
}

// Lets the world run until a figure goes up, and then draws it.
pub fn watch_for_next(tab: BrowserTab, selector: Str) {
  before = figure(tab, selector)
  tab.set_gpu_drawing(false)
  expect becomes_true(90s, () => figure(tab, selector) > before)
  watch(tab, 200ms)
}

// Lets the world run, undrawn, until its clock first says at least this.
pub fn run_to(tab: BrowserTab, minutes: Int, seconds: Int) {
  tab.set_gpu_drawing(false)
  while seconds_on_clock(tab) < 60 * minutes + seconds - 20 { wait(500ms) }
  while seconds_on_clock(tab) < 60 * minutes + seconds { wait(100ms) }
}

// Where a place in the scene is, if it's so far across the strip.
pub fn along_strip(tab: BrowserTab, share: F32) -> F32 { layout.strip_x(camera_of(tab), share) }

// The figures in the heading, and then those above the strip.
pub fn figures(tab: BrowserTab) -> List<Text> { tab.texts(css("dd, .key span")) }

// Waits in view, and returns whether the glass's clock went on all the while. With so few frames,
// the world runs slowly.
pub fn is_one_glass_for(tab: BrowserTab, minutes: Int) -> Bool {
  tab.set_gpu_drawing(false)
  tab.set_frame_rate(1)
  for _ in 0..minutes {
    before = seconds_on_clock(tab)
    wait(1m)
    if seconds_on_clock(tab) <= before { return false }
  }

  true
}

// What the clock reads each time that a figure goes up, for so many times.
pub fn times_of_next(tab: BrowserTab, selector: Str, count: Int) -> List<Text> {
  tab.set_gpu_drawing(false)
  var times = List<Text>()
  for _ in 0..count {
    before = figure(tab, selector)
    while figure(tab, selector) == before { wait(200ms) }
    times.push(tab.texts(css(".clock"))[0])
  }

  times
}

// A moment is named by the half minute that it begins.
pub fn look_back_at(tab: BrowserTab, minutes: Int, seconds: Int) {
  tab.type("Look back", "{2 * minutes + seconds / 30}")
}

pub fn go_on_from(tab: BrowserTab, minutes: Int, seconds: Int) {
  look_back_at(tab, minutes, seconds)
  tab.click("Go on from here")
}

pub fn last_try(tab: BrowserTab) -> F64? {
  if tab.is_visible("Last try") { figure(tab, ".last-try") } else { none }
}

// Which bars there are at a place across the scene. Each has its own row and its own color.
pub fn bars_at(tab: BrowserTab, x: F32) -> List<Deed> {
  Deed.all.filter(deed => {
    seen = color(tab, x, F32(Int(deed) + 1) * 10 / 6)
    match deed {
      :pour => seen.r > 150 and seen.r > seen.g > seen.b + 40
      :stir => seen.b > 150 and seen.b > seen.r > seen.g
      :ice => seen.b > 150 and seen.b > seen.g > seen.r
      :hand => seen.r > 150 and seen.r > seen.g + 90
      :warm => seen.g > 150 and seen.g > seen.r + 50 and seen.g > seen.b + 50
    }
  })
}

// When the first glass has its births and its mergers, in seconds.
pub const first_births: List<Int> = [132, 164, 173, 186, 192, 197, 214]
pub const first_mergers: List<Int> = [499, 523]

// The first glass has had 78 surveys by 1:01, and from then on they're evenly spaced.
pub fn surveys_by(seconds: Int) -> F32 { 78 + ((F32(seconds) - 61.19) / 2.16).ceil() }

// Where a time is on the strip, once the first glass's clock has reached `now`.
pub fn x_of(tab: BrowserTab, seconds: Int, now: Int) -> F32 {
  along_strip(tab, surveys_by(seconds) / surveys_by(now))
}

// Where the whole glass is in the window.
pub fn glass_box(tab: BrowserTab) -> BoundingBox {
  top = tab.bounding_box(css("canvas")).y
  (left, rim) = pixel(tab, vec2(-outer_half_width, rim_y))
  (right, base) = pixel(tab, vec2(outer_half_width, counter_y))
  BoundingBox { x: left, y: top + rim, width: right - left, height: base - rim }
}

pub fn expect_apart_within(boxes: [BoundingBox], width: Int, height: Int) {
  for i, box in boxes {
    expect box.x >= 0.0 and box.x + box.width <= F64(width)
    expect box.y >= 0.0 and box.y + box.height <= F64(height)
    expect boxes[..i].all(other => not box.overlaps(other))
  }
}
