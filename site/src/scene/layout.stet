// Where things stand. The scene is measured in millimeters from the middle of the bottom of the
// drink, with y running down.
import shading { Camera2d, Quad, Vec2, mix, vec2 }
import ../physics/grid { columns, rows }

pub const half_width = F32(columns) / 2
pub const outer_half_width = half_width + 2.6
pub const full_level = F32(rows)
pub const rim_y = -full_level - 10
pub const counter_y: F32 = 10

// Where the spout would be for a pour of no height.
pub const lowest_spout_y = rim_y - 11

// As `closeness` goes from 0 to 1, the camera gives up the room that the jug needs.
pub fn camera(aspect: F32, closeness: F32) -> Camera2d {
  top = rim_y - mix(90, 16, closeness)
  needed = counter_y + 14 - top
  height = max(needed, 230 / aspect)
  size = vec2(height * aspect, height)
  Camera2d { top_left: vec2(40 - size.x / 2, top - (height - needed) * 0.85), size }
}

pub const strip_left: F32 = 76

// The strip takes the room that the window has to spare.
pub fn strip_right(shown: Camera2d) -> F32 { min(shown.top_left.x + shown.size.x - 9, 250) }

// `place` runs from 0 at the strip's left to 1 at its right.
pub fn strip_x(shown: Camera2d, place: F32) -> F32 { mix(strip_left, strip_right(shown), place) }

// The bars have this much room under the strip's paper, and its frame is within the margin of both.
pub const strip_foot: F32 = 8
pub const strip_margin: F32 = 3
pub const strip_frame_gap: F32 = 2

pub fn is_on_strip(shown: Camera2d, at: Vec2) -> Bool {
  strip_left - strip_margin <= at.x <= strip_right(shown) + strip_margin
    and -full_level - strip_margin <= at.y <= strip_foot + strip_margin
}

pub inline fn box(top_left: Vec2, bottom_right: Vec2) -> Quad {
  Quad.rectangle((top_left + bottom_right) / 2, bottom_right - top_left, 0)
}
