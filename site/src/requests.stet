// What the person is asking for. Every control and pointer changes that through `ask`, which also
// sends the barista away, so no new one can forget to and lose her glass.
import shading { Vec2 }
import ./grips { Grip }
import ./history { MomentIndex }
import ./physics/pour { Height, Speed }
import ./wishes { Arrangement, Wishes }

// A button holds the ice or the hand at this height.
const middle_height: F32 = 78

// The ice and the hand are held at a height, or with none go back to the counter.
pub type Request =
  | set_height(Height)
  | set_speed(Speed)
  | toggle_pour
  | toggle_hand
  | toggle_ice
  | toggle_keep_warm
  | fresh_glass
  | pour_from(height: Height, lands_at: F32)
  | hold_hand(F32?)
  | hold_ice(F32?)
  | stir_at(Vec2)
  | let_go(Grip)
  | look_at(MomentIndex)
  | back_to_now
  | go_on_with(Arrangement)

pub var wishes = Wishes {}
pub var looking_at: MomentIndex? = none
pub var glasses_served = 1

// Whether she has done more than watch, at any time in this visit.
pub var has_had_a_hand = false

pub live is_looking_back = @looking_at is not none
pub live is_holding_strip = @is_looking_back and grips.is_held(:strip)

pub fn ask(request: Request) {
  @has_had_a_hand = true
  match request {
    :set_height(height) => @wishes.height = height
    :set_speed(speed) => @wishes.speed = speed
    :toggle_pour => @wishes.is_pouring = not @wishes.is_pouring
    :toggle_hand => @wishes.arrangement.hold_hand(toggled(@wishes.arrangement.touches.hand))
    :toggle_ice => @wishes.arrangement.hold_ice(toggled(@wishes.arrangement.touches.ice))
    :toggle_keep_warm => {
      @wishes.arrangement.toggle_keep_warm()

      // A finger lets go of the ice or the hand too, or its next move would bring that back.
      if @wishes.arrangement.is_kept_warm { let_go_of([:hand, :ice]) }
    }
    :fresh_glass => {
      start_from(Arrangement { lands_at: @wishes.arrangement.lands_at })
      @glasses_served += 1
    }
    :pour_from(height, lands_at) => {
      (@wishes.height, @wishes.arrangement.lands_at) = (height, lands_at)
      @wishes.is_pouring = true
    }
    :hold_hand(height) => @wishes.arrangement.hold_hand(height)
    :hold_ice(height) => @wishes.arrangement.hold_ice(height)
    :stir_at(place) => @wishes.spoon_at = place
    :let_go(grip) => let_go_of([grip])
    :look_at(index) => {
      let_go_of(Grip.all.filter(grip => grip != :strip))
      @looking_at = index
    }
    :back_to_now => back_to_now()
    :go_on_with(arrangement) => start_from(arrangement)
  }
}

// This is the barista's one way in, and pours a fresh glass as the first was poured.
pub fn pour_unasked(height: Height) {
  @wishes = Wishes { height }
  @glasses_served += 1
}

fn toggled(held_at: F32?) -> F32? {
  if held_at is none { middle_height } else { none }
}

// A pour that was started by its button has no grip, and so goes on.
fn let_go_of(dropped: [Grip]) {
  for grip in dropped {
    if not grips.release(grip) { continue }
    if grip == :jug { @wishes.is_pouring = false }
    if grip == :spoon { @wishes.spoon_at = none }
  }
}

fn back_to_now() {
  let_go_of([:strip])
  @looking_at = none
}

// She's in the present, with things arranged like this, and nothing is being poured.
fn start_from(arrangement: Arrangement) {
  back_to_now()
  @wishes.is_pouring = false
  @wishes.arrangement = arrangement
}
