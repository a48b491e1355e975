// The keyboard's own pointer. The arrow keys move it through the scene, and Space takes hold or
// lets go, so it can do whatever a mouse can.
import shading { Camera2d, Vec2, vec2 }
import ./pointers
import ./scene/layout { counter_y, strip_left }
import ./world { Status }

// A browser's own pointers have ids from -1 up.
const pointer = -2

// This is in millimeters.
const stride: F32 = 4

var place = vec2(0, -70)

// The camera moves in once the jug is empty, and may leave the pointer behind.
fn kept_in_view(at: Vec2, camera: Camera2d) -> Vec2 {
  reach = strip_left - stride
  vec2(at.x.clamp(-reach, reach), at.y.clamp(camera.top_left.y + stride, counter_y))
}

table direction_of(key: Str) -> Vec2? {
  "ArrowLeft"  => vec2(-1, 0)
  "ArrowRight" => vec2(1, 0)
  "ArrowUp"    => vec2(0, -1)
  "ArrowDown"  => vec2(0, 1)
  else         => none
}

pub fn press(event: KeyEvent, status: Status) {
  if event.alt or event.ctrl or event.meta { return }
  @place = kept_in_view(@place, status.camera)
  if direction_of(event.key) is some(direction) {
    event.prevent_default()
    @place = kept_in_view(@place + direction * stride, status.camera)
    pointers.drag(pointer, @place, status)
  } else if event.key == " " {
    event.prevent_default()
    if event.repeat { return }
    if pointers.is_holding(pointer) { let_go() } else { pointers.grab(pointer, @place, status) }
  }
}

pub fn let_go() { pointers.let_go(pointer) }

// The style sheet shows these only while the scene has the keyboard's focus.
pub view KeyboardPointer(camera: Camera2d) {
  at = (kept_in_view(@place, camera) - camera.top_left) / camera.size * 100

  <div
    class="for-keys ring"
    class.holding={pointers.is_holding(pointer)}
    style.left="{at.x}%"
    style.top="{at.y}%"
  ></div>
  <p id="keys" class="for-keys">"The arrow keys move the ring. Space takes hold, and lets go."</p>
}
