// Shapes are given by the distance to their outlines, which is negative inside them.
import gpu
import graphics { RenderPass }
import shading { Quad, Rgb, Rgba, Vec2, abs, exp, noise, rgb, saturate, vec2 }

// Draws one thing, whose shader gives a premultiplied color for each place inside its bounds.
pub inline fn draw_within(edit pass: RenderPass, bounds: Quad, color_at: pure fn(Vec2) -> Rgba) {
  pass.draw_quads(
    gpu.Buffer.of([bounds]),
    :premultiplied,
    quad => quad,
    (pixel, _) => color_at(pixel.position_2d()),
  )
}

pub fn rounded_box(at: Vec2, half_size: Vec2, radius: F32) -> F32 {
  beyond = at.map(abs) - half_size + radius
  vec2(max(beyond.x, 0), max(beyond.y, 0)).length() + min(max(beyond.x, beyond.y), 0) - radius
}

pub fn segment(at: Vec2, from: Vec2, to: Vec2) -> F32 {
  along = saturate((at - from).dot(to - from) / max((to - from).length_squared(), 1e-6))
  (at - from.mix(to, along)).length()
}

// Joins two shapes, and fills the crease between them.
pub fn smooth_union(a: F32, b: F32, radius: F32) -> F32 {
  overlap = max(radius - abs(a - b), 0)
  min(a, b) - overlap * overlap / (4 * radius)
}

// How much of a pixel a shape covers. A pixel is about a third of a millimeter.
pub fn coverage(distance: F32) -> F32 { saturate(0.5 - distance * 3) }

// A soft peak, which is 1 where the distance is 0.
pub fn glow(distance: F32, width: F32) -> F32 { exp(-distance * distance / (width * width)) }

// Paints over a premultiplied color.
pub fn paint(under: Rgba, color: Rgb, alpha: F32) -> Rgba { under.mix(color.opaque(), alpha) }

// The color of polished cutlery, which is brightest along its edges.
pub fn steel(at: Vec2, outline: F32) -> Rgb {
  rgb(0.9, 0.95, 1) * (0.1 + 0.3 * noise(at * vec2(0.3, 0.08)) + 0.4 * glow(outline + 0.7, 0.4))
}
