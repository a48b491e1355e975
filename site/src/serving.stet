// A glass of latte and the things around it, as they are at one instant.
import ./chart { Deed, Entry }
import ./physics/cooling { Touches }
import ./physics/drink { Drink }
import ./physics/latte { Handling }
import ./physics/pour { Pour }
import ./scene/hold { Hold }
import ./scene/jug { Jug }
import ./scene/spoon { Spoon }
import ./simulation { Simulation, ticks_per_survey }
import ./story { Story }
import ./wishes { Arrangement, Wishes }

pub const ticks_per_second = 60

// `boundaries` has the heights of those that were counted at the latest survey. `arrangement` is
// the one that was last asked for, which the jug, the ice and the hand may not have reached yet.
// `deeds` has what she has done since the latest survey.
pub type Serving {
  pub readonly simulation: Simulation,
  pub readonly jug: Jug,
  pub readonly hand: Hold = Hold {},
  pub readonly ice: Hold = Hold {},
  pub readonly spoon: Spoon = Spoon {},
  pub readonly arrangement: Arrangement,
  pub readonly story: Story = Story {},
  pub readonly boundaries: List<F32> = [],
  deeds: List<Deed> = [],
  pub readonly ticks: Size = 0,
}

pub fn Serving.new(pour: Pour) -> Serving {
  arrangement = Arrangement { lands_at: pour.lands_at }
  Serving { simulation: simulation.start(), jug: Jug(pour), arrangement }
}

pub fn Serving.duplicate(self) -> Serving {
  claim identical(result, self)

  Serving {
    simulation: @simulation.duplicate(),
    jug: @jug,
    hand: @hand,
    ice: @ice,
    spoon: @spoon,
    arrangement: @arrangement,
    story: @story,
    boundaries: @boundaries,
    deeds: @deeds,
    ticks: @ticks,
  }
}

pub fn Serving.surveys_taken(self) -> Int { @ticks / ticks_per_survey }

// Returns an entry for the strip, if it was time for a survey.
pub fn Serving.tick(edit self, wishes: Wishes) -> Entry? {
  claim never uses Drink.new
  claim never uses Drink.duplicate
  claim never uses Drink.lose_heat except [cooling.cool]
  claim @ticks == old @ticks + 1 and (result is none) == (@ticks % ticks_per_survey != 0)
  claim if result is none { identical(@story, old @story) }

  // The drink is kept warm just while she asks.
  claim identical(@arrangement, wishes.arrangement)
  claim Simulation.tick.calls.size == 1
  claim every Simulation.tick(_, handling) returned _ {
    handling.is_kept_warm == @arrangement.is_kept_warm
  }

  @arrangement = wishes.arrangement
  @jug.tick(wishes.pour(), wishes.is_pouring)
  @hand.tick(@arrangement.touches.hand)
  @ice.tick(@arrangement.touches.ice)
  @spoon.tick(wishes.spoon_at)
  handling = Handling {
    pour: if @jug.is_pouring() { wishes.pour() } else { none },
    stir: @spoon.stir(F32(ticks_per_second)),
    touches: Touches { hand: @hand.touching_at(), ice: @ice.touching_at() },
    is_kept_warm: @arrangement.is_kept_warm,
  }

  for deed in Deed.all {
    if is_done(deed, handling) { @deeds.push_unique(deed) }
  }

  @simulation.tick(handling)
  @jug.share = @simulation.jug_share()
  @ticks += 1
  if @ticks % ticks_per_survey != 0 { return none }

  survey = @simulation.survey()
  @story.follow(survey, handling)
  @boundaries = survey.boundaries
  Entry { survey, deeds: @deeds.take() }
}

fn is_done(deed: Deed, handling: Handling) -> Bool {
  match deed {
    :pour => handling.pour is not none
    :stir => handling.stir is not none
    :ice => handling.touches.ice is not none
    :hand => handling.touches.hand is not none
    :warm => handling.is_kept_warm
  }
}
