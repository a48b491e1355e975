// How the ice and the hand move between the counter and the side of the glass.
import shading { Vec2, mix, smoothstep, vec2 }

// `lifted` goes from 0 on the counter to 1 against the glass.
pub data Hold { height: F32 = 60, lifted: F32 = 0 }

pub fn Hold.tick(edit self, wanted_height: F32?) {
  @height = mix(@height, wanted_height else @height, 0.2)
  @lifted = (@lifted + (if wanted_height is none { -0.04 } else { 0.04 })).clamp(0, 1)
}

pub fn Hold.touching_at(self) -> F32? {
  if @lifted == 1 { @height } else { none }
}

pub fn Hold.place(self, resting: Vec2, held_x: F32) -> Vec2 {
  resting.mix(vec2(held_x, -@height), smoothstep(0, 1, @lifted))
}
