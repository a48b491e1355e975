// Turns a pointer's presses and moves in the scene into requests.
import shading { Vec2 }
import ./grips { Grip }
import ./physics/pour { highest, lowest }
import ./requests { ask }
import ./scene/layout { full_level, half_width, is_on_strip, lowest_spout_y, rim_y, strip_left }
import ./world { Status }

pub fn grab(pointer: Int, place: Vec2, status: Status) {
  // A mouse's last release may have gone to a menu.
  let_go(pointer)
  wanted = grip_at(place, status) else return
  if grips.take_hold(pointer, wanted) { drag(pointer, place, status) }
}

pub fn drag(pointer: Int, place: Vec2, status: Status) {
  held = grips.held_by(pointer) else return
  match held {
    :jug => {
      height = (lowest_spout_y - place.y).round().to_int_clamped(lowest, highest)
      ask(:pour_from(height, half_width + place.x.clamp(-26, 26)))
    }
    :hand => ask(:hold_hand(height_held_at(place)))
    :ice => ask(:hold_ice(height_held_at(place)))
    :spoon => ask(:stir_at(place))
    :strip => if status.index_nearest(place.x) is some(index) { ask(:look_at(index)) }
  }
}

pub fn let_go(pointer: Int) {
  if grips.held_by(pointer) is some(held) { ask(:let_go(held)) }
}

pub fn is_holding(pointer: Int) -> Bool { grips.held_by(pointer) is not none }

fn grip_at(place: Vec2, status: Status) -> Grip? {
  if is_on_strip(status.camera, place) { return :strip }
  if place.x >= strip_left or requests.is_looking_back { return none }
  if place.y < rim_y {
    return if status.shown(none).has_coffee and place.x > -strip_left { :jug } else { none }
  }

  if place.x < -half_width { return :hand }
  if place.x <= half_width { :spoon } else { :ice }
}

// The ice and the hand stay where they're left, unless that's on the counter.
fn height_held_at(place: Vec2) -> F32? {
  if place.y > -4 { none } else { (-place.y).clamp(12, full_level - 10) }
}
