// What the person is asking for, by the controls under the scene or by taking hold of things in it.
import icons { Icon }
import shading { Vec2 }
import ./history { MomentIndex, Stop }
import ./physics/cooling { Touches }
import ./physics/pour { fastest, highest, lowest, slowest }
import ./scene/layout { full_level, half_width, is_on_strip, lowest_spout_y, rim_y, strip_left }
import ./scene/lens { Lens }
import ./wishes { Arrangement, Wishes }
import ./world { Status }

type Grip = jug | hand | ice | spoon | strip

// A button holds the ice or the hand at this height.
const middle_height: F32 = 78

pub var wishes = Wishes {}
pub var lens = Lens.latte
pub var is_hurried = false
pub var looking_at: MomentIndex? = none
pub var is_holding_strip = false
pub var glasses_served = 1
var is_in_view = true

// Whether she has done more than watch, at any time in this visit.
var has_had_a_hand = false

// What each pointer has hold of, by its id. No two hold the same thing.
var grips = Map<Int, Grip>()

pub live is_touching = @wishes.arrangement.is_touching()
pub live is_looking_back = @looking_at is not none

fn serve_fresh_glass() {
  @wishes.is_pouring = false
  @wishes.arrangement.touches = Touches {}
  @wishes.arrangement.is_kept_warm = false
  back_to_now()
  @glasses_served += 1
}

// A finger lets go of the ice or the hand too, or its next move would bring that back.
fn keep_warm() {
  let_go_of(held => held is :hand | :ice)
  @wishes.arrangement.touches = Touches {}
  @wishes.arrangement.is_kept_warm = true
}

fn stop_keeping_warm_if_touched() {
  if @is_touching { @wishes.arrangement.is_kept_warm = false }
}

pub fn look_at(index: MomentIndex) {
  @has_had_a_hand = true
  let_go_of(held => held != :strip)
  @looking_at = index
}

pub fn back_to_now() {
  let_go_of(held => held == :strip)
  @looking_at = none
}

// From here on, she's asking for what she was at that moment, but for no pour.
pub fn go_on_with(arrangement: Arrangement) {
  back_to_now()
  @wishes.is_pouring = false
  @wishes.arrangement = arrangement
}

task notice_hiding {
  loop {
    @is_in_view = Window.is_visible()
    await Window.wait_for(["visibilitychange"])
  }
}

// For someone who's only watching, the barista now and then pours another from a new height.
task serve_when_idle {
  run while @is_in_view and not @has_had_a_hand
  restart on @lens, @is_hurried, @glasses_served

  await sleep(5m)
  serve_fresh_glass()
  @wishes = Wishes { height: 20 + Random.below(25) }
}

fn grip_at(place: Vec2, status: Status) -> Grip? {
  if is_on_strip(status.camera, place) { return :strip }
  if place.x >= strip_left or @is_looking_back { return none }
  if place.y < rim_y {
    return if status.shown(none).has_coffee and place.x > -strip_left { :jug } else { none }
  }

  if place.x < -half_width { return :hand }
  if place.x <= half_width { :spoon } else { :ice }
}

// The ice and the hand stay where they're left, unless that's on the counter.
fn height_held_at(place: Vec2) -> F32? {
  if place.y > -4 { none } else { (-place.y).clamp(12, full_level - 10) }
}

pub fn grab(pointer: Int, place: Vec2, status: Status) {
  // A mouse's last release may have gone to a menu.
  let_go(pointer)
  wanted = grip_at(place, status) else return
  if @grips.any((_, held) => held == wanted) { return }
  @has_had_a_hand = true
  @grips[pointer] = wanted
  drag(pointer, place, status)
}

pub fn drag(pointer: Int, place: Vec2, status: Status) {
  held = @grips.get(pointer) else return
  match held {
    :jug => {
      @wishes.height = (lowest_spout_y - place.y).round().to_int_clamped(lowest, highest)
      @wishes.arrangement.lands_at = half_width + place.x.clamp(-26, 26)
      @wishes.is_pouring = true
    }
    :hand => @wishes.arrangement.touches.hand = height_held_at(place)
    :spoon => @wishes.spoon_at = place
    :ice => @wishes.arrangement.touches.ice = height_held_at(place)
    :strip => {
      look_at(status.index_nearest(place.x) else return)
      @is_holding_strip = true
    }
  }

  stop_keeping_warm_if_touched()
}

pub fn is_holding(pointer: Int) -> Bool { @grips.has(pointer) }

pub fn let_go(pointer: Int) {
  held = @grips.swap_remove(pointer) else return
  if held == :jug { @wishes.is_pouring = false }
  if held == :spoon { @wishes.spoon_at = none }
  if held == :strip { @is_holding_strip = false }
}

fn let_go_of(is_dropped: fn(Grip) -> Bool) {
  for pointer, held in copy @grips {
    if is_dropped(held) { let_go(pointer) }
  }
}

pub view Controls(shown: Stop, children: view()) {
  arrangement = if @is_looking_back { shown.arrangement } else { @wishes.arrangement }

  <footer class="controls">
    children()
    <PourControls can_pour={shown.has_coffee and not @is_looking_back}/>
    <div class="row">
      <HoldButton
        height={edit @wishes.arrangement.touches.hand}
        is_on={arrangement.touches.hand is not none}
      >
        <Icon name={icons.hand}/>"Warm hand"
      </HoldButton>
      <HoldButton
        height={edit @wishes.arrangement.touches.ice}
        is_on={arrangement.touches.ice is not none}
      >
        <Icon name={icons.snowflake}/>"Ice"
      </HoldButton>
      <KeepWarmButton is_on={arrangement.is_kept_warm}/>
    </div>
    <ViewControls/>
  </footer>
}

view PourControls(can_pour: Bool) {
  <div class="row">
    <label>
      <span>"Height" <b class="height" aria-hidden="true">{@wishes.height}</b></span>
      <input
        aria-label="Height"
        type="range"
        min={lowest}
        max={highest}
        value={edit @wishes.height}
        on.input={@has_had_a_hand = true}
      />
    </label>
    <label>
      <span>"Speed" <b class="speed" aria-hidden="true">{@wishes.speed}</b></span>
      <input
        aria-label="Speed"
        type="range"
        min={slowest}
        max={fastest}
        value={edit @wishes.speed}
        on.input={@has_had_a_hand = true}
      />
    </label>
    <button
      class="pour primary"
      disabled={not can_pour}
      on.click={
        @has_had_a_hand = true
        @wishes.is_pouring = not @wishes.is_pouring
      }
    >
      if @wishes.is_pouring and can_pour { "Stop" } else { "Pour" }
    </button>
    <button
      on.click={
        @has_had_a_hand = true
        serve_fresh_glass()
      }
    >
      <Icon name={icons.rotate_ccw}/>"Fresh glass"
    </button>
  </div>
}

view HoldButton(edit height: F32?, is_on: Bool, children: view()) {
  <button
    aria-pressed={is_on}
    disabled={@is_looking_back}
    on.click={
      @has_had_a_hand = true
      @height = if @height is none { middle_height } else { none }
      stop_keeping_warm_if_touched()
    }
  >
    children()
  </button>
}

view KeepWarmButton(is_on: Bool) {
  <button
    aria-pressed={is_on}
    disabled={@is_looking_back}
    on.click={
      @has_had_a_hand = true
      if @wishes.arrangement.is_kept_warm {
        @wishes.arrangement.is_kept_warm = false
      } else {
        keep_warm()
      }
    }
  >
    <Icon name={icons.thermometer}/>"Keep warm"
  </button>
}

view ViewControls() {
  <div class="row">
    <div class="segmented" role="group" aria-label="What to show">
      for lens in Lens.all {
        <button aria-pressed={@lens == lens} on.click={@lens = lens}>{lens.label}</button>
      }
    </div>
    <button aria-pressed={@is_hurried} on.click={@is_hurried = not @is_hurried}>
      <Icon name={icons.fast_forward}/>"Hurry"
    </button>
  </div>
}
