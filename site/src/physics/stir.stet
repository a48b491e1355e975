// A spoon, which drags the liquid around its bowl along with it.
import shading { Vec2, smoothstep, vec2 }
import ./currents { Currents }
import ./grid { columns, corner_at, rows }

const reach: F32 = 11
const top_speed: F32 = 120

// How much nearer to the spoon's velocity the liquid comes at each step.
const grip: F32 = 0.15

// `at` is measured from the middle of the bottom of the drink, with y running down.
pub data Stir { at: Vec2, velocity: Vec2 }

pub fn Stir.drive(self, edit currents: Currents, cell_height: F32) {
  velocity = @velocity * (top_speed / max(@velocity.length(), top_speed))
  for y in 1..rows {
    for x in 1..columns {
      distance = (vec2(F32(x - columns / 2), F32(y - rows) * cell_height) - @at).length()
      if distance >= reach { continue }
      pull = grip * smoothstep(reach, 0, distance)
      corner = corner_at(x, y)
      change = (velocity - vec2(currents.rightward[corner], currents.downward[corner])) * pull
      currents.push_right(x, y, change.x, cell_height)
      currents.push_down(x, y, change.y)
    }
  }
}
