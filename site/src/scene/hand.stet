// The regular's hand, which reaches in from the left in a knitted sleeve.
import graphics { RenderPass }
import shading {
  Quad, Rgb, Rgba, Vec2, abs, direction, gray, mix, noise, sin, smoothstep, srgb, transparent, vec2,
}
import ./hold { Hold }
import ./layout { outer_half_width }
import ./shapes { coverage, draw_within, glow, paint, rounded_box, segment, smooth_union }

const skin = srgb(0xe0a27c)
const shaded_skin = srgb(0x7d4030)
const polish = srgb(0x9c2f35)
const wool = srgb(0xa8792c)

// Places are measured from where the hand meets the glass.
data Finger { knuckle: Vec2, joint: Vec2, tip: Vec2, radius: F32 }

const fingers: [Finger; 5] = [
  Finger { knuckle: vec2(-66, 2), joint: vec2(-53, -21), tip: vec2(-39, -30), radius: 5.2 },
  Finger { knuckle: vec2(-40, -9), joint: vec2(-20, -16), tip: vec2(-3.5, -17), radius: 4.6 },
  Finger { knuckle: vec2(-38, 1), joint: vec2(-18, -4.5), tip: vec2(-1.5, -5.5), radius: 4.7 },
  Finger { knuckle: vec2(-37, 10.5), joint: vec2(-18, 6.5), tip: vec2(-2.5, 6), radius: 4.5 },
  Finger { knuckle: vec2(-36, 19.5), joint: vec2(-18, 17.5), tip: vec2(-4, 17), radius: 3.9 },
]

const wrist = vec2(-76, 17)
const arm_angle: F32 = 0.36

pub fn draw(edit pass: RenderPass, hold: Hold) {
  origin = hold.place(vec2(-60, -8), 0.5 - outer_half_width)
  bounds = Quad.stroke(origin + vec2(-30, 0), origin + wrist - direction(-arm_angle) * 500, 40)

  // It rests in the shade, so as not to draw the eye from the glass.
  light = gray(mix(0.4, 1, hold.lifted)).opaque()
  draw_within(edit pass, bounds, place => color_at(place - origin) * light)
}

fn color_at(at: Vec2) -> Rgba {
  outline = distance_to(at)
  if outline > 10 { return transparent }

  // The skin faces the light wherever a small step toward the light leads out of the hand.
  facing = (distance_to(at + vec2(0.3, -1.5)) - outline) / 1.5
  plumpness = smoothstep(1.5, -6, outline)
  light =
    0.36 + 0.32 * plumpness + 0.34 * facing * smoothstep(-11, 0, outline) + noise(at * 0.12) * 0.08
  var color = shaded_skin.mix(skin, light)
  for finger in fingers { color = finger.decorate(color, at) }
  sleeve(paint(transparent, color, coverage(outline)), at)
}

fn distance_to(at: Vec2) -> F32 {
  on_arm = along_arm(at)
  arm = segment(on_arm, vec2(-500, 0), Vec2.zero()) - 14
  back = smooth_union(arm, rounded_box(on_arm - vec2(24, 2), vec2(20, 18), 12), 8)
  var nearest: F32 = 1000
  for finger in fingers { nearest = min(nearest, finger.distance_to(at)) }
  smooth_union(back, nearest, 4)
}

// Measures a place from the wrist, with x running along the arm.
fn along_arm(at: Vec2) -> Vec2 { (at - wrist).rotate(direction(arm_angle)) }

fn Finger.distance_to(self, at: Vec2) -> F32 {
  taper = 0.88 + 0.2 * smoothstep(0, 30, (at - @tip).length())
  min(segment(at, @knuckle, @joint), segment(at, @joint, @tip)) - @radius * taper
}

// Adds a nail, and the creases over the joint.
fn Finger.decorate(self, color: Rgb, at: Vec2) -> Rgb {
  along = (@tip - @joint).normalize_or_zero()
  creases = glow(abs((at - @joint).dot(along)) - 0.8, 0.3) * glow((at - @joint).length(), 2.6)
  nail = segment(at, @tip - along * 2.2, @tip + along * 0.6) - @radius * 0.56
  shine = glow((at - @tip + vec2(1, 1)).length(), 1.1)
  color.mix(shaded_skin, creases * 0.5).mix(polish + shine * 0.25, coverage(nail))
}

fn sleeve(under: Rgba, place: Vec2) -> Rgba {
  at = along_arm(place)
  half_width = 16.5 + 4 * smoothstep(-20, -34, at.x)
  outline = rounded_box(at + vec2(303, 0), vec2(300, half_width), 3)
  ribs = abs(sin(at.y / half_width * 16))
  stitches = 0.6 + 0.3 * ribs + 0.1 * sin(at.x * 2.4 + ribs * 4)
  light = 0.15 + 0.85 * glow(at.y / half_width + 0.35, 0.8)
  shadowed = paint(under, shaded_skin * 0.5, smoothstep(4, -1, outline) * under.a * 0.7)
  paint(shadowed, wool * (stitches * light), coverage(outline))
}
