// What there is to tell about the glass, as of its latest survey.
import ./physics/cooling { hand_degrees, hand_reach, ice_reach, room_degrees }
import ./physics/drink { milk_degrees }
import ./physics/latte { Handling }
import ./simulation { Survey }

pub table Chapter | words: Str {
  waiting         | "Warm milk. Choose a height and a speed, or take hold of the jug."
  pouring         | "The coffee plunges, but it's lighter than milk, and floats back."
  swirling        | "The swirls die down, and the darkest liquid rises to the top."
  blended         | "A smooth blend. Watch the sides, where cooled liquid sinks a little way and turns in."
  layered         | "Heat crosses each step and milk hardly can, so each band circles by itself."
  mixed           | "It's all one shade, with nothing to make layers from. Try a fresh glass."
  cold            | "It's about as cool as the room, so the air barely moves it. A warm hand will."
  iced            | "Ice makes the liquid at the wall heavy enough to sink through a weak step."
  warmed          | "Liquid climbs the wall by your hand, and spreads out under the step above."
  held            | "The drink is still warmer than your hand. Below 37 °C, you'll begin to warm it."
  ice_above       | "The ice is above the drink. Lower it to chill the liquid at the wall."
  hand_above      | "Your hand is above the drink. Lower it until it's beside the liquid."
  both_above      | "The ice and your hand are above the drink. Lower them until they're beside the liquid."
  kept_warm       | "The drink is being kept warm. Layers which the cooling has begun may still appear."
  looking_back    | "You're looking back. Go on from here to try it another way, or go back to now."
}

pub data Story {
  chapter: Chapter = :waiting,
  layer_count: Int = 0,
  births: Int = 0,
  mergers: Int = 0,
  degrees: F64 = F64(milk_degrees),
  seconds: F64 = 0.0,
}

pub fn Story.follow(edit self, survey: Survey, handling: Handling) {
  @chapter = chapter_for(handling, survey) else chapter_of(survey, survey.seconds - @seconds)
  @births += survey.happenings.count(happening => happening.change is :birth)
  @mergers += survey.happenings.count(happening => happening.change is :merger)
  (@layer_count, @degrees, @seconds) = (survey.layer_count, survey.degrees, survey.seconds)
}

fn chapter_for(handling: Handling, survey: Survey) -> Chapter? {
  if handling.pour is not none { return :pouring }
  if handling.is_kept_warm { return :kept_warm }
  chapter_of_touches(
    place_of(handling.touches.ice, ice_reach, survey.level),
    place_of(handling.touches.hand, hand_reach, survey.level),
    survey.degrees < F64(hand_degrees),
  )
}

// Where the ice or the hand is. It's only above the drink if all of it is.
type Place = away | above | beside

fn place_of(held_at: F32?, reach: F32, level: F32) -> Place {
  middle = held_at else return :away
  if middle - reach >= level { :above } else { :beside }
}

table chapter_of_touches(ice: Place, hand: Place, is_cooler_than_hand: Bool) -> Chapter? {
  :beside | _       | _     => :iced
  _       | :beside | true  => :warmed
  _       | :beside | false => :held
  :above  | :above  | _     => :both_above
  :above  | :away   | _     => :ice_above
  :away   | :above  | _     => :hand_above
  :away   | :away   | _     => none
}

fn chapter_of(survey: Survey, seconds_since_last: F64) -> Chapter {
  (top, bottom) = (survey.profile[0], survey.profile[survey.profile.size - 1])
  if top == 0 { return :waiting }

  // The faster the liquid moves, the less time passes between surveys.
  if seconds_since_last < 1.0 { return :swirling }
  if survey.layer_count == 0 and top - bottom < 0.03 { return :mixed }
  if (survey.degrees - F64(room_degrees)).abs() < 4.0 { return :cold }
  if survey.layer_count == 0 { :blended } else { :layered }
}

pub fn Story.clock(self) -> Text { clock_text(@seconds.to_int_clamped()) }

pub fn clock_text(seconds: Int) -> Text { "{seconds / 60}:{(seconds % 60).zero_pad(2)}" }

expect Story { seconds: 605.9 }.clock() == "10:05"
