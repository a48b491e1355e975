// The little glass jug, and the stream that falls from it.
import graphics { RenderPass }
import shading {
  Quad, Rgba, Vec2, abs, cos, direction, exp, mix, noise, sin, smoothstep, sqrt, srgb, transparent,
  vec2,
}
import ../physics/pour { Pour }
import ./glass { tint }
import ./layout { box, half_width, lowest_spout_y }
import ./liquid { crema, foam_depth }
import ./shapes { coverage, draw_within, glow, paint, rounded_box, segment, smooth_union }

const espresso = srgb(0x3d1c0b)

// The stream is thrown this far to the left of the spout.
const throw: F32 = 4

// `tipped` goes from 0 to 1 as a pour starts, and `gone` does once the jug is empty.
pub data Jug { spout: Vec2, tipped: F32 = 0, gone: F32 = 0, share: F32 = 1, stream_radius: F32 = 0 }

pub fn Jug.new(pour: Pour) -> Jug { Jug { spout: spout_for(pour) } }

fn spout_for(pour: Pour) -> Vec2 {
  vec2(pour.lands_at - half_width + throw, lowest_spout_y - F32(pour.height))
}

pub fn Jug.tick(edit self, pour: Pour, is_wanted: Bool) {
  @spout = @spout.mix(spout_for(pour), 0.25)
  @stream_radius = sqrt(F32(pour.speed)) * 0.45
  @tipped = (@tipped + (if is_wanted and @share > 0 { 0.03 } else { -0.05 })).clamp(0, 1)
  if @share == 0 { @gone = min(@gone + 0.008, 1) }
}

pub fn Jug.is_pouring(self) -> Bool { @tipped == 1 }

pub fn Jug.draw(self, edit pass: RenderPass, level: F32, time: F32) {
  if @gone == 1 { return }
  stream = box(@spout - vec2(14, 3), vec2(@spout.x + 6, 0.5 - level))
  draw_within(edit pass, stream, at => @stream_color(at, level, time))
  tip = @spout + vec2(4, -10) * smoothstep(0.8, 0, @tipped) + vec2(90, -260) * (@gone * @gone)
  draw_within(
    edit pass,
    Quad.square(tip + vec2(24, -12), 42),
    at => @color_at(at - tip) * smoothstep(1, 0.6, @gone),
  )
}

// `at` is measured from the tip of the spout.
fn Jug.color_at(self, at: Vec2) -> Rgba {
  tilt = mix(1.5, 1.0, sqrt(@share)) - 0.35 * smoothstep(0.8, 0, @tipped)
  upright = at.rotate(direction(tilt))
  beaker = rounded_box(upright - vec2(19, 12), vec2(14, 22), 6)
  body = max(smooth_union(beaker, segment(upright, vec2(1, 0), vec2(8, 13)) - 1.8, 5), -upright.y)
  handle = max(abs(rounded_box(upright - vec2(33, 15), vec2(9, 9), 7)) - 1.5, -body)

  // The coffee lies level in the jug's lowest corner.
  surface_y = 34 * cos(tilt) - 5 * sin(tilt) - 16.5 * sqrt(@share) + 1
  coffee = espresso.mix(crema, smoothstep(2.2, 0, at.y - surface_y))
  var color = paint(transparent, tint, coverage(body) * 0.04 + coverage(handle) * 0.12)
  color =
    paint(color, coffee, coverage(max(body + 1, surface_y - at.y)) * smoothstep(0, 0.02, @share))
  paint(
    color,
    tint,
    glow(min(body, handle) + 0.3, 0.35) * 0.5 + glow(upright.x - 28, 1) * coverage(body + 3) * 0.12,
  )
}

fn Jug.stream_color(self, at: Vec2, level: F32, time: F32) -> Rgba {
  fallen = max(at.y - @spout.y + 1, 0)
  ripple = noise(vec2(sqrt(fallen) * 1.5 - time * 9, 0))
  radius = @stream_radius * (0.7 + 0.4 * exp(-fallen / 25) + ripple * 0.16)
  across = at.x - @spout.x + throw * (1 - exp(-fallen / 4))

  // The stream's end falls through the air in the last moments of tipping.
  end_y = mix(@spout.y - 3, 1 - level, smoothstep(0.75, 1, @tipped))
  stream = coverage(max(abs(across) - radius, max(at.y - end_y, @spout.y - 1.5 - at.y)))
  froth = vec2(across * 0.4, at.y + level + foam_depth).length()
    - 1.5
    - noise(vec2(at.x * 0.8, time * 7)) * 1.4
  splash = paint(transparent, crema, coverage(froth) * smoothstep(0.95, 1, @tipped))
  paint(
    splash,
    espresso.mix(crema, 0.05 + glow(across + radius * 0.5, 0.4) * (0.3 + ripple * 0.6)),
    stream,
  )
}
