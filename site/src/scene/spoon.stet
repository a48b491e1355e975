// The long spoon, whose bowl follows the pointer through the drink.
import graphics { RenderPass }
import shading { Quad, Vec2, smoothstep, transparent, vec2 }
import ../physics/stir { Stir }
import ./layout { half_width, rim_y }
import ./shapes { coverage, draw_within, paint, segment, smooth_union, steel }

const length: F32 = 175

// `moved` is how far the bowl went in the last tick, and `shown` runs from 0 to 1.
pub data Spoon { bowl: Vec2 = Vec2.zero(), moved: Vec2 = Vec2.zero(), shown: F32 = 0 }

pub fn Spoon.tick(edit self, wanted: Vec2?) {
  if wanted is some(place) {
    goal = vec2(place.x.clamp(8 - half_width, half_width - 8), place.y.clamp(rim_y, -10))
    if @shown == 0 { @bowl = goal }
    @moved = (goal - @bowl) * 0.2
    @bowl += @moved
  }

  @shown = (@shown + (if wanted is none { -0.1 } else { 0.25 })).clamp(0, 1)
}

pub fn Spoon.stir(self, ticks_per_second: F32) -> Stir? {
  if @shown == 1 { Stir { at: @bowl, velocity: @moved * ticks_per_second } } else { none }
}

pub fn Spoon.draw(self, edit pass: RenderPass) {
  if @shown == 0 { return }

  // The handle leans toward the middle, so that it always clears the rim.
  up = (vec2(8, rim_y - 70) - @bowl).normalize_or_zero()
  draw_within(edit pass, Quad.stroke(@bowl, @bowl + up * length, 11), place => {
    at = vec2((place - @bowl).cross(up), (place - @bowl).dot(up))
    handle = segment(at, Vec2.zero(), vec2(0, length)) - 1.1 - 1.8 * smoothstep(110, length, at.y)
    outline = smooth_union((at * vec2(1, 0.68)).length() - 6, handle, 3)
    paint(transparent, steel(at, outline), coverage(outline) * @shown)
  })
}
