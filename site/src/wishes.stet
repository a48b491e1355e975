// What the person wants done to the glass.
import shading { Vec2 }
import ./physics/cooling { Touches }
import ./physics/pour { Height, Pour, Speed }

// How she has left the things around the glass, which is what going on from a moment puts back.
// `touches` is where the ice and the hand are wanted, and `lands_at` is where the jug is aimed.
pub data Arrangement {
  touches: Touches = Touches {},
  is_kept_warm: Bool = false,
  lands_at: F32 = Pour {}.lands_at,
}

pub fn Arrangement.is_touching(self) -> Bool { @touches != Touches {} }

// Keep warm excludes the ice and the hand, so whichever is asked for last turns the other off.
pub fn Arrangement.toggle_keep_warm(edit self) {
  @is_kept_warm = not @is_kept_warm
  if @is_kept_warm { @touches = Touches {} }
}

pub fn Arrangement.hold_hand(edit self, height: F32?) {
  @touch(Touches { ..@touches, hand: height })
}

pub fn Arrangement.hold_ice(edit self, height: F32?) { @touch(Touches { ..@touches, ice: height }) }

fn Arrangement.touch(edit self, touches: Touches) {
  @touches = touches
  if @is_touching() { @is_kept_warm = false }
}

pub data Wishes {
  height: Height = Pour {}.height,
  speed: Speed = Pour {}.speed,
  is_pouring: Bool = true,
  spoon_at: Vec2? = none,
  arrangement: Arrangement = Arrangement {},
}

// The pour that she has set up, whether or not she's pouring it.
pub fn Wishes.pour(self) -> Pour {
  Pour { height: @height, speed: @speed, lands_at: @arrangement.lands_at }
}
