// Where things stand. The scene is measured in millimeters from the middle of the bottom of the
// drink, with y running down.
import shading { Camera2d, Quad, Vec2, vec2 }
import ../physics/grid { columns, rows }

pub const half_width = F32(columns) / 2
pub const outer_half_width = half_width + 2.6
pub const full_level = F32(rows)
pub const rim_y = -full_level - 10
pub const counter_y: F32 = 10

// Shows everything from `top` down to the counter, and is wide enough for all that stands on it.
pub fn camera(aspect: F32, top: F32) -> Camera2d {
  needed = counter_y + 16 - top
  height = max(needed, 215 / aspect)
  size = vec2(height * aspect, height)
  Camera2d { top_left: vec2(32 - size.x / 2, top - (height - needed) * 0.8), size }
}

pub inline fn box(top_left: Vec2, bottom_right: Vec2) -> Quad {
  Quad.rectangle((top_left + bottom_right) / 2, bottom_right - top_left, 0)
}
