import shading { Vec2, vec2 }
import test_tabs { BrowserTab, css, open_blank_tab, open_tab, wait }
import ./scene/layout

with test_tabs

data Color { r: Int, g: Int, b: Int }

fn open_cafe() -> BrowserTab {
  tab = open_blank_tab()
  tab.add_gpu()
  tab.resize(1000, 560)
  tab.set_frame_rate(10)
  tab.visit("/")
  wait(300ms)
  tab
}

// Drawing in software is slow, so only the last two frames are drawn.
fn watch(tab: BrowserTab, time: Duration) {
  tab.set_gpu_drawing(false)
  wait(time - 200ms)
  tab.set_gpu_drawing(true)
  wait(200ms)
}

// Where a place in the scene is on the canvas.
fn pixel(tab: BrowserTab, place: Vec2) -> (F64, F64) {
  canvas = tab.bounding_box(css("canvas"))
  camera = layout.camera(F32(canvas.width / canvas.height), layout.rim_y - 14)
  uv = ((place - camera.top_left) / camera.size).to_f64()
  (uv.x * canvas.width, uv.y * canvas.height)
}

fn color(tab: BrowserTab, x: F32, y: F32) -> Color {
  (across, down) = pixel(tab, vec2(x, y))
  seen = tab.color_at(css("canvas"), across, down)
  Color { r: seen.r, g: seen.g, b: seen.b }
}

fn Color.is_milk(self) -> Bool { @r > 220 and @b > 180 }
fn Color.is_coffee(self) -> Bool { 40 < @r < 190 and @r > @g + 10 and @g > @b }
fn Color.is_wall(self) -> Bool { @r < 80 and @g > @r }

test "the page says so when there's no GPU" {
  expect open_tab("/").is_visible("This page needs WebGPU.")
}

test "coffee fills a glass of milk, and lies on top of it" {
  set_time_limit(3m)
  tab = open_cafe()
  expect color(tab, -20, -95).is_milk() and color(tab, -20, -130).is_wall()
  watch(tab, 9s)
  expect color(tab, -20, -130).is_coffee() and color(tab, -20, -8).is_milk()
  expect color(tab, -20, -140.5).r > 200                         // This is the foam.
  expect color(tab, -37.5, -40).g > color(tab, -42, -40).g + 20  // This is the glass.
}
