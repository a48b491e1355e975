// The tall glass, which is drawn over the drink, and its reflection in the counter.
import graphics { RenderPass }
import shading { Rgba, Vec2, abs, exp, noise, smoothstep, srgb, transparent, vec2, white }
import ./fields { Fields }
import ./layout { box, counter_y, half_width, outer_half_width, rim_y }
import ./liquid { latte_color }
import ./shapes { coverage, draw_within, glow, paint, rounded_box }

pub const tint = srgb(0xbfe3dc)

pub fn draw(edit pass: RenderPass, fields: Fields) {
  bounds = box(vec2(-outer_half_width - 3, rim_y - 2), vec2(outer_half_width + 3, counter_y + 30))
  draw_within(edit pass, bounds, at => color_at(fields, at))
}

fn color_at(fields: Fields, at: Vec2) -> Rgba {
  middle = vec2(0, (rim_y + counter_y) / 2)
  corner: F32 = if at.y > middle.y { 4 } else { 1.2 }
  outer = rounded_box(at - middle, vec2(outer_half_width, counter_y - middle.y), corner)
  inner = rounded_box(at + vec2(0, 100), vec2(half_width, 100), 3)
  (whole, solid) = (coverage(outer), coverage(max(outer, -inner)))

  // The walls and the base take some color from the drink that's next to them.
  drink = latte_color(fields.reading(at).strength)
  wetness = smoothstep(-6, 0, at.y + fields.level)
  swirl = noise(vec2(at.x * 0.07, at.y * 0.5 + (at.x / half_width).powi(4) * 2))
  refracted = (0.6 + 0.8 * swirl * smoothstep(-2, 2, at.y)) * (0.05 + 0.3 * exp(-abs(inner) * 0.5))
  var color = paint(transparent, drink, reflection(at) * (1 - whole))
  color = paint(color, tint, whole * (1 - wetness) * 0.012 + solid * 0.025)
  color = paint(color, drink, solid * wetness * refracted)
  color = paint(color, tint, glow(outer + 0.35, 0.3) * 0.4 + glow(inner - 0.2, 0.22) * whole * 0.2)
  paint(color, white, gleam(at) * whole)
}

fn reflection(at: Vec2) -> F32 {
  below = at.y - counter_y
  0.07 * smoothstep(1, 9, below) * smoothstep(28, 8, below)
    * smoothstep(2, -6, abs(at.x) - half_width)
}

// A window's light, drawn out into streaks by the curve of the glass.
fn gleam(at: Vec2) -> F32 {
  streaks = smoothstep(2.2, 1.2, abs(at.x + 28)) * 0.045
    + glow(at.x + 32, 0.4) * 0.1
    + glow(at.x - 32.5, 0.8) * 0.035
  streaks * smoothstep(rim_y, rim_y + 12, at.y) * smoothstep(6, -40, at.y)
}
