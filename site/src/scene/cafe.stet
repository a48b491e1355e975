// The room: a wooden counter, and a wall with strings of lamps that are far out of focus.
import gpu
import graphics { RenderPass }
import shading { Quad, Rgb, Vec2, noise, random, rgb, sin, smoothstep, srgb, vec2 }
import ./layout { counter_y, outer_half_width }
import ./shapes { glow, rounded_box }

const counter_back_y: F32 = -14
const dark_wall = srgb(0x0c1517)
const lit_wall = srgb(0x27403e)
const dark_wood = srgb(0x2a170d)
const light_wood = srgb(0x63391d)

data Lamp { at: Vec2, radius: F32, color: Rgb }

pub fn draw(edit pass: RenderPass, time: F32) {
  pass.fill(pixel => {
    at = pixel.position_2d()
    wall(at).mix(counter(at), smoothstep(-1.5, 1.5, at.y - counter_back_y))
  })

  pass.draw_quads(
    gpu.Buffer.of(List.filled_by(44, k => lamp(k, time))),
    :add,
    light => Quad.square(light.at, light.radius),
    (pixel, light) => {
      out = (pixel.uv - 0.5).length() * 2
      light.color.with_alpha(smoothstep(1, 0.86, out) * (0.7 + 0.3 * out * out))
    },
  )
}

// The lamps hang in two swags, of which one is nearer.
fn lamp(k: Int, time: F32) -> Lamp {
  swag = F32(k % 2)
  x = F32(k) * 13 - 230 + random(k) * 8
  y = -168 + swag * 62 + sin(x * 0.016 + swag * 2.6 + 0.4) * 22 + random(k + 50) * 7
  brightness = (0.25 + random(k + 100)) * (1 + 0.15 * sin(time * 0.6 + F32(k) * 2.4))

  // Those on the left are dim, since the heading lies over them.
  dimming = (1 - swag * 0.5) * (0.12 + 0.88 * smoothstep(-90, -20, x))
  Lamp {
    at: vec2(x, y),
    radius: 5 + swag * 3 + random(k + 150) * 2,
    color: rgb(0.09, 0.043, 0.01) * (brightness * dimming),
  }
}

fn wall(at: Vec2) -> Rgb {
  dark_wall.mix(
    lit_wall,
    glow((at - vec2(-5, -75)).length(), 125) * (0.75 + 0.35 * noise(at * 0.012)),
  )
}

fn counter(at: Vec2) -> Rgb {
  // The grain is squeezed toward the back, as it's seen from low down.
  on_wood = vec2(at.x * 1.3, 2600) / (max(at.y, counter_back_y) + 70)
  warped = on_wood + vec2(0, noise(on_wood * vec2(0.7, 0.25)) * 4)
  grain = noise(warped) * 0.6 + noise(warped * 4) * 0.4
  lamplight = 0.25 + 1.1 * glow(at.x + 15, 130)
  from_base = rounded_box((at - vec2(3, counter_y - 1)) * vec2(1, 3), vec2(outer_half_width, 4), 4)
  dark_wood.mix(light_wood, grain) * (lamplight * (0.25 + 0.75 * smoothstep(-3, 12, from_base)))
}
