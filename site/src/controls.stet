// What the person is asking for, by the controls under the scene or by taking hold of things in it.
import icons { Icon }
import shading { Vec2 }
import ./physics/pour { highest, lowest }
import ./scene/layout { half_width, lowest_spout_y, rim_y }
import ./world { Status, Wishes }

type Grip = jug

pub var wishes = Wishes {}
pub var glasses_served = 1
var grip: Grip? = none

fn serve_fresh_glass() {
  @wishes.is_pouring = false
  @glasses_served += 1
}

fn grip_at(place: Vec2, status: Status) -> Grip? {
  if place.y < rim_y and status.jug_share > 0 { :jug } else { none }
}

pub fn grab(place: Vec2, status: Status) {
  @grip = grip_at(place, status)
  drag(place)
}

pub fn drag(place: Vec2) {
  held = @grip else return
  match held {
    :jug => {
      @wishes.pour.height = (lowest_spout_y - place.y).round().to_int_clamped(lowest, highest)
      @wishes.pour.lands_at = half_width + place.x.clamp(-26, 26)
      @wishes.is_pouring = true
    }
  }
}

pub fn let_go() {
  if @grip == :jug { @wishes.is_pouring = false }
  @grip = none
}

pub view Controls(has_coffee: Bool) {
  <footer class="controls">
    <PourControls has_coffee={has_coffee}/>
  </footer>
}

view PourControls(has_coffee: Bool) {
  <div class="row">
    <label>
      "Height" <input type="range" min={lowest} max={highest} value={edit @wishes.pour.height}/>
    </label>
    <label>
      "Speed"
      <input type="range" min={pour.slowest} max={pour.fastest} value={edit @wishes.pour.speed}/>
    </label>
    <button
      class="pour primary"
      disabled={not has_coffee}
      on.click={@wishes.is_pouring = not @wishes.is_pouring}
    >
      if @wishes.is_pouring and has_coffee { "Stop" } else { "Pour" }
    </button>
    <button on.click={serve_fresh_glass()}><Icon name={icons.rotate_ccw}/>"Fresh glass"</button>
  </div>
}
