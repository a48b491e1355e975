// Flecks that ride the currents, each with a tail that shows which way it has come.
import gpu
import graphics { RenderPass }
import shading { Quad, Vec2, random, saturate, smoothstep, srgb, vec2 }
import ./fields { Fields }
import ./layout { half_width }
import ./lens { Lens }
import ./shapes { glow, segment }

const fleck_count = 1200
const life_ticks: F32 = 400
const tail_pieces = 3

const cinnamon = srgb(0x9a5a22)
const cream = srgb(0xffdfae)

// `trail` runs from the fleck to the end of its tail, and `age` runs from 0 to 1.
data Fleck { trail: [Vec2; tail_pieces + 1], age: F32 }

pub type Flecks { all: gpu.Buffer<Fleck>, seed: u32 = 0 }

// Without a level, they're scattered through the milk of a fresh glass.
pub fn Flecks.new(level: F32 = 100) -> Flecks {
  all = gpu.Buffer.filled_by(fleck_count, k => Fleck {
    trail: [somewhere(u32.wrap(k), level); tail_pieces + 1],
    age: F32(k) / F32(fleck_count),
  })

  Flecks { all }
}

fn somewhere(seed: u32, level: F32) -> Vec2 {
  vec2((random(seed *% 2) * 2 - 1) * half_width, -random(seed *% 2 +% 1) * level)
}

fn kept_inside(at: Vec2, level: F32) -> Vec2 {
  vec2(at.x.clamp(0.4 - half_width, half_width - 0.4), max(min(at.y, -0.5), 0.5 - level))
}

inline fn carried(
  from: Vec2,
  seconds: F32,
  level: F32,
  velocity_at: pure fn(Vec2) -> Vec2,
) -> Vec2 {
  var at = from
  for _ in 0..4 {
    at = kept_inside(at + velocity_at(at) * (seconds / 4), level)
  }

  at
}

expect carried(vec2(0, -50), 2, 100, _ => vec2(4, -2)) == vec2(8, -54)
expect carried(vec2(0, -50), 2, 100, _ => vec2(0, -90)) == vec2(0, -99.5)

// `seconds` is how much time has passed in the glass during these ticks.
pub fn Flecks.drift(edit self, fields: Fields, ticks: F32, seconds: F32) {
  @seed = @seed +% fleck_count
  seed = @seed
  @all.each((k, edit fleck) => {
    var at = fleck.trail[0]
    fleck.age += ticks / life_ticks
    if fleck.age >= 1 {
      fleck.age -= 1
      at = somewhere(seed +% u32.wrap(k), fields.level)
    }

    at = carried(at, seconds, fields.level, place => fields.velocity(place))

    // A faster fleck has a longer tail, up to a limit.
    for edit point in fleck.trail {
      point = at
      velocity = fields.velocity(at)
      at = kept_inside(at - velocity * (1.6 / (velocity.length() + 0.35)), fields.level)
    }
  })
}

pub fn Flecks.draw(self, edit pass: RenderPass, fields: Fields, lens: Lens) {
  pass.draw_quads(
    @all,
    :alpha,
    fleck => fleck.bounds(),
    (pixel, fleck) => {
      at = pixel.position_2d()
      if lens is not :latte { return cream.with_alpha(fleck.ink_at(at, 4.5) * 0.35) }

      // In its natural colors, a fleck is a speck that's dark against milk and pale against coffee.
      strength = fields.reading(fleck.trail[0]).strength
      opacity = 0.34 - 0.24 * smoothstep(0.1, 0.65, strength)
      cinnamon.mix(cream, smoothstep(0.08, 0.16, strength))
        .with_alpha(fleck.ink_at(at, 1.5) * opacity)
    },
  )
}

fn Fleck.bounds(self) -> Quad {
  (head, tail) = (@trail[0], @trail[tail_pieces])
  Quad.square((head + tail) / 2, (head - tail).length() / 2 + 0.8)
}

fn Fleck.ink_at(self, at: Vec2, tail_length: F32) -> F32 {
  var distance: F32 = 10
  for piece in 0..tail_pieces {
    distance = min(distance, segment(at, @trail[piece], @trail[piece + 1]))
  }

  taper = saturate(1 - (at - @trail[0]).length() / tail_length)
  glow(distance, 0.24) * taper * taper * smoothstep(0, 0.1, @age) * smoothstep(1, 0.9, @age)
}
