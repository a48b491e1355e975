// A glass of latte and the things around it, as they are at one instant.
import shading { Vec2 }
import ./chart { Deed, Entry }
import ./physics/cooling { Touches }
import ./physics/drink { Drink }
import ./physics/latte { Handling }
import ./physics/pour { Pour }
import ./scene/hold { Hold }
import ./scene/jug { Jug }
import ./scene/lens { Lens }
import ./scene/spoon { Spoon }
import ./simulation { Simulation, ticks_per_survey }
import ./story { Story }

pub const ticks_per_second = 60

// What the person has asked for. `looking_at` is a position among the glass's moments.
pub data Wishes {
  pour: Pour = Pour {},
  is_pouring: Bool = true,
  touches: Touches = Touches {},
  is_kept_warm: Bool = false,
  spoon_at: Vec2? = none,
  lens: Lens = :latte,
  is_hurried: Bool = false,
  looking_at: Size? = none,
  is_holding_strip: Bool = false,
}

// `boundaries` has the heights of those that were counted at the latest survey. `touches` is where
// the ice and the hand were last asked to be, which they may not have reached yet. `lands_at` is
// where the jug was last aimed. `deeds` has what she has done since the latest survey.
pub type Serving {
  pub readonly simulation: Simulation,
  pub readonly jug: Jug,
  pub readonly hand: Hold = Hold {},
  pub readonly ice: Hold = Hold {},
  pub readonly spoon: Spoon = Spoon {},
  pub readonly touches: Touches = Touches {},
  pub readonly lands_at: F32,
  pub readonly is_kept_warm: Bool = false,
  pub readonly story: Story = Story {},
  pub readonly boundaries: List<F32> = [],
  deeds: List<Deed> = [],
  pub readonly ticks: Size = 0,
}

pub fn Serving.new(pour: Pour) -> Serving {
  Serving { simulation: simulation.start(), jug: Jug(pour), lands_at: pour.lands_at }
}

pub fn Serving.duplicate(self) -> Serving {
  claim identical(result, self)

  Serving {
    simulation: @simulation.duplicate(),
    jug: @jug,
    hand: @hand,
    ice: @ice,
    spoon: @spoon,
    touches: @touches,
    lands_at: @lands_at,
    is_kept_warm: @is_kept_warm,
    story: @story,
    boundaries: @boundaries,
    deeds: @deeds,
    ticks: @ticks,
  }
}

pub fn Serving.surveys_taken(self) -> Int { @ticks / ticks_per_survey }

// Returns an entry for the strip, if it was time for a survey.
pub fn Serving.tick(edit self, wishes: Wishes) -> Entry? {
  claim never uses Drink.new
  claim never uses Drink.duplicate
  claim never uses Drink.lose_heat except [cooling.cool]
  claim @ticks == old @ticks + 1 and (result is none) == (@ticks % ticks_per_survey != 0)
  claim if result is none { identical(@story, old @story) }

  // The drink is kept warm just while she asks.
  claim @is_kept_warm == wishes.is_kept_warm
  claim Simulation.tick.calls.size == 1
  claim every Simulation.tick(_, handling) returned _ { handling.is_kept_warm == @is_kept_warm }

  (@touches, @lands_at, @is_kept_warm) = (wishes.touches, wishes.pour.lands_at, wishes.is_kept_warm)
  @jug.tick(wishes.pour, wishes.is_pouring)
  @hand.tick(wishes.touches.hand)
  @ice.tick(wishes.touches.ice)
  @spoon.tick(wishes.spoon_at)
  handling = Handling {
    pour: if @jug.is_pouring() { wishes.pour } else { none },
    stir: @spoon.stir(F32(ticks_per_second)),
    touches: Touches { hand: @hand.touching_at(), ice: @ice.touching_at() },
    is_kept_warm: @is_kept_warm,
  }

  for deed in Deed.all {
    if is_done(deed, handling) { @deeds.push_unique(deed) }
  }

  @simulation.tick(handling)
  @jug.share = @simulation.jug_share()
  @ticks += 1
  if @ticks % ticks_per_survey != 0 { return none }

  survey = @simulation.survey()
  @story.follow(survey, handling)
  @boundaries = survey.boundaries
  Entry { survey, deeds: @deeds.take() }
}

fn is_done(deed: Deed, handling: Handling) -> Bool {
  match deed {
    :pour => handling.pour is not none
    :stir => handling.stir is not none
    :ice => handling.touches.ice is not none
    :hand => handling.touches.hand is not none
    :warm => handling.is_kept_warm
  }
}
