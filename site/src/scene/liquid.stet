// The drink itself, and the foam that floats on it.
import graphics { RenderPass }
import shading { Rgb, Rgba, Vec2, abs, clamp, exp, noise, rgb, saturate, smoothstep, srgb, vec2 }
import ./fields { Fields }
import ./layout { box, full_level, half_width }
import ./lens { Lens, heat_color, roll_color }
import ./shapes { coverage, draw_within, glow, rounded_box }

pub const foam_depth: F32 = 5.5

const milk = srgb(0xfaf0de)
pub const crema = srgb(0xc4843f)

pub fn draw(edit pass: RenderPass, fields: Fields, lens: Lens, average_degrees: F32) {
  bounds = box(vec2(-half_width - 1, -fields.level - foam_depth - 3), vec2(half_width + 1, 1))
  draw_within(edit pass, bounds, at => {
    drink = match lens {
      :latte => natural_color(fields, at)
      :heat => heat_color(fields.reading(at).degrees - average_degrees)
      :currents => roll_color(fields.reading(at).roll) + milk * (0.25 * steepness(fields, at))
    }

    in_glass(drink, at, fields.level)
  })
}

// Coffee soaks up blue light most, and red least.
pub fn latte_color(strength: F32) -> Rgb {
  milk * (rgb(-3.4, -5.7, -9) * saturate(strength)).map(exp) + rgb(0.002, 0.006, 0.002)
}

fn in_glass(drink: Rgb, at: Vec2, level: F32) -> Rgba {
  across = at.x / half_width
  above = -level - at.y
  foam_top = foam_depth + across.powi(8) * 1.2 + noise(vec2(at.x * 0.35, 0)) * 0.6
  inside =
    coverage(rounded_box(at + vec2(0, 100), vec2(half_width, 100), 3)) * coverage(above - foam_top)

  // The glass is round, and lit from the left.
  shade = 1 - 0.16 * (across + 0.25).powi(2) - 0.2 * abs(across).powi(10)
  color = drink.mix(foam_color(vec2(at.x, above), level), smoothstep(-0.4, 0.6, above))
  (color * shade).opaque() * inside
}

// Each place is set off against those above and below it, so that even a faint step can be seen.
fn natural_color(fields: Fields, at: Vec2) -> Rgb {
  here = fields.reading(at).strength
  around = (fields.reading(at - vec2(0, 2)).strength + fields.reading(at + vec2(0, 2)).strength) / 2
  latte_color(here + clamp((here - around) * 1.2, -0.03, 0.03))
}

// This is near 1 where the blend changes quickly with depth.
fn steepness(fields: Fields, at: Vec2) -> F32 {
  change = fields.reading(at - vec2(0, 0.5)).strength - fields.reading(at + vec2(0, 0.5)).strength
  smoothstep(0.006, 0.05, abs(change))
}

// The more coffee has gone through the foam, the more it's stained.
fn foam_color(at: Vec2, level: F32) -> Rgb {
  poured = smoothstep(0.75, 0.9, level / full_level)
  stain = smoothstep(4.5, -0.5, at.y + noise(at * vec2(0.2, 0.5)) * 2 - 1) + glow(at.x, 9) * 0.4
  bubbles = smoothstep(0.6, 0.9, noise(at * 1.7)) * 0.16 + noise(at * 3.1) * 0.08
  milk.mix(crema, saturate(stain) * poured) * (1.04 - bubbles)
}
