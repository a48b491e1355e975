// The ice cube, its tongs, and the mist that it raises on the glass.
import graphics { RenderPass }
import shading { Quad, Rgba, Vec2, black, fract, noise, smoothstep, srgb, transparent, vec2 }
import ./hold { Hold }
import ./layout { counter_y, outer_half_width }
import ./shapes { coverage, draw_within, glow, paint, rounded_box, segment, smooth_union, steel }

const half_size = vec2(12, 13)
const deep = srgb(0x3f7fa8)
const frost = srgb(0xd5f1ff)

pub fn draw(edit pass: RenderPass, hold: Hold, time: F32) {
  middle = hold.place(vec2(57, counter_y - half_size.y + 3), outer_half_width + half_size.x - 0.5)
  held = smoothstep(0.6, 1, hold.lifted)
  draw_within(edit pass, Quad.rectangle(middle, vec2(60, 130), 0), place => {
    at = place - middle
    shadow = glow(((at - vec2(1, half_size.y)) * vec2(1, 5)).length(), 14) * (1 - hold.lifted) * 0.8
    var color = paint(transparent, black, shadow)
    color = paint(color, frost, (mist(at) + drip(at, time)) * held)
    tongs(cube(color, at), at, held)
  })
}

fn cube(under: Rgba, at: Vec2) -> Rgba {
  outline = rounded_box(at, half_size, 4) + noise(at * 0.16) * 0.9 - 0.45
  far_face = rounded_box(at - vec2(1.5, -1.5), half_size - 3.5, 3) + noise(at * 0.3) * 1.4
  cracks = glow(noise(at * vec2(0.14, 0.09) + 5) - 0.5, 0.015) * noise(at * 0.4)
  cloud = glow(at.length(), 6) * (0.3 + noise(at * 1.2) * 0.7)
  glint = glow(segment(at, vec2(-8.5, -9), vec2(-9, 1)), 0.8)
  light = glow(outline, 1.3) * 0.7 + glow(far_face, 0.8) * 0.2 + cracks * 0.4 + cloud * 0.5 + glint
  paint(under, deep.mix(frost, min(light + 0.06, 1)), coverage(outline) * min(0.5 + light * 0.5, 1))
}

// The tongs fade away toward whoever is holding them.
fn tongs(under: Rgba, at: Vec2, held: F32) -> Rgba {
  outline =
    smooth_union(segment(at, vec2(3, -4), vec2(17, -62)) - 1.7, (at - vec2(3, -4)).length() - 4, 4)
  paint(under, steel(at, outline), coverage(outline) * held * smoothstep(-60, -30, at.y))
}

fn mist(at: Vec2) -> F32 {
  glow(((at + vec2(half_size.x, 0)) * vec2(3.5, 1)).length(), 15) * (0.1 + noise(at * 1.5) * 0.2)
}

fn drip(at: Vec2, time: F32) -> F32 {
  fallen = fract(time * 0.3).powi(3)
  drop = ((at - vec2(1 - half_size.x, half_size.y + fallen * 40)) * vec2(1, 0.6)).length() - 0.9
  coverage(drop) * (1 - fallen) * 0.7
}
