// The drink's latest snapshot, kept in textures so that any shader can read it smoothly.
import gpu
import graphics { Texture }
import shading { Rgba, Vec2, floor, rgba, vec2 }
import ../physics/grid { columns, corners_across, rows }
import ../simulation { Snapshot }
import ./layout { half_width }

const grid_size = vec2(F32(columns), F32(rows))

pub type Fields { blend: Texture, flow: Texture, pub readonly level: F32 = 1 }

// `roll` is positive inside a clockwise current, and is greater the more liquid that carries.
pub data Reading { strength: F32, degrees: F32, roll: F32 }

// Half floats are most precise near zero, so temperatures are stored as differences from this.
const middling_degrees: F32 = 32

pub fn Fields.new() -> Fields {
  Fields {
    blend: graphics.create_writable_texture(columns, rows),
    flow: graphics.create_writable_texture(columns, rows),
  }
}

pub fn Fields.load(edit self, snapshot: Snapshot) {
  @level = snapshot.level
  strengths = gpu.Buffer.of(snapshot.blend.strengths)
  degrees = gpu.Buffer.of(snapshot.blend.degrees)
  stream = gpu.Buffer.of(snapshot.stream)
  cell_height = @level / F32(rows)

  @blend.fill((x, y) => {
    (cell, corner) = (y * columns + x, y * corners_across + x)
    roll = (stream.items()[corner] + stream.items()[corner + corners_across + 1]) / 2
    rgba(strengths.items()[cell], degrees.items()[cell] - middling_degrees, roll, 1)
  })

  @flow.fill((x, y) => {
    (top, bottom) = (y * corners_across + x, (y + 1) * corners_across + x)

    // This is the flow across each of the cell's diagonals.
    falling = stream.items()[bottom + 1] - stream.items()[top]
    rising = stream.items()[bottom] - stream.items()[top + 1]
    rgba((rising + falling) / (2 * cell_height), (rising - falling) / 2, 0, 1)
  })
}

fn Fields.uv(self, at: Vec2) -> Vec2 { vec2(at.x / (2 * half_width) + 0.5, at.y / @level + 1) }

pub fn Fields.velocity(self, at: Vec2) -> Vec2 { @flow.sample(@uv(at)).rg() }

pub fn Fields.reading(self, at: Vec2) -> Reading {
  texel = sample_cubic(@blend, @uv(at))
  Reading { strength: texel.r, degrees: texel.g + middling_degrees, roll: texel.b }
}

// A cubic B-spline hides the cells' corners. Its sixteen texels are read in four blended groups.
fn sample_cubic(texture: Texture, uv: Vec2) -> Rgba {
  place = uv * grid_size - 0.5
  cell = place.map(floor)
  (t, rest) = (place - cell, cell + 1 - place)
  (first, last) = (rest * rest * rest / 6, t * t * t / 6)
  near_weight = first + last * 3 - t * t + 2.0 / 3.0
  far_weight = vec2(1, 1) - near_weight
  near = (cell + 0.5 - first / near_weight) / grid_size
  far = (cell + 1.5 + last / far_weight) / grid_size
  upper = texture.sample(near).mix(texture.sample(vec2(far.x, near.y)), far_weight.x)
  lower = texture.sample(vec2(near.x, far.y)).mix(texture.sample(far), far_weight.x)
  upper.mix(lower, far_weight.y)
}
