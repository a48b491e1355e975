// Finds places in the scene on the canvas, and points at them with a mouse or a finger.
import shading { Camera2d, Vec2, vec2 }
import test_tabs { BrowserTab, css }
import ../../scene/layout
import ./reading { is_looking_back, seconds_on_clock }

// The camera moves in soon after the jug empties. Pour is always disabled while she looks back, and
// in these tests only the first moment has a jug.
pub fn camera_of(tab: BrowserTab) -> Camera2d {
  canvas = tab.bounding_box(css("canvas"))
  has_jug = if is_looking_back(tab) {
    seconds_on_clock(tab) == 0
  } else {
    tab.is_enabled(css(".pour"))
  }

  layout.camera(F32(canvas.width / canvas.height), if has_jug { 0 } else { 1 })
}

// Where a place in the scene is on the canvas.
pub fn pixel(tab: BrowserTab, place: Vec2) -> (F64, F64) {
  (canvas, camera) = (tab.bounding_box(css("canvas")), camera_of(tab))
  uv = ((place - camera.top_left) / camera.size).to_f64()
  (uv.x * canvas.width, uv.y * canvas.height)
}

// Where a place in the scene is, if it's so far across the strip.
pub fn along_strip(tab: BrowserTab, share: F32) -> F32 { layout.strip_x(camera_of(tab), share) }

pub fn point(tab: BrowserTab, x: F32, y: F32) {
  (across, down) = pixel(tab, vec2(x, y))
  tab.point_at(css("canvas"), across, down)
}

// The camera stays close for as long as the strip is held, whichever moment is shown.
pub fn point_in_close_up(tab: BrowserTab, x: F32, y: F32) {
  canvas = tab.bounding_box(css("canvas"))
  camera = layout.camera(F32(canvas.width / canvas.height), 1)
  uv = ((vec2(x, y) - camera.top_left) / camera.size).to_f64()
  tab.point_at(css("canvas"), uv.x * canvas.width, uv.y * canvas.height)
}

pub fn touch(tab: BrowserTab, finger: Int, place: Vec2) {
  (across, down) = pixel(tab, place)
  tab.finger_down(css("canvas"), across, down, finger: finger)
}

pub fn slide(tab: BrowserTab, finger: Int, place: Vec2) {
  (across, down) = pixel(tab, place)
  tab.finger_move(css("canvas"), across, down, finger: finger)
}
