// The ways of looking at the drink, and the colors of those that aren't natural.
import shading { Rgb, abs, saturate, srgb, tanh }

pub table Lens | label: Str {
  latte        | "Latte"
  heat         | "Heat"
  currents     | "Currents"
}

// These match the scales in style.css.
const coldest = srgb(0x7fdcff)
const cool = srgb(0x1f3f9c)
const average = srgb(0x54215e)
const warm = srgb(0xdd4a2c)
const warmest = srgb(0xffd985)

const still = srgb(0x100e1c)
const clockwise = srgb(0xf08a2c)
const counterclockwise = srgb(0x1fb5b8)

pub fn heat_color(above_average: F32) -> Rgb {
  extreme = tanh(abs(above_average) / 3.5) * 2
  (near, far) = if above_average > 0 { (warm, warmest) } else { (cool, coldest) }
  average.mix(near, saturate(extreme)).mix(far, saturate(extreme - 1).powi(2))
}

// A thin layer carries far less than a thick one, so the scale flattens out to show both.
pub fn roll_color(roll: F32) -> Rgb {
  still.mix(
    if roll > 0 { clockwise } else { counterclockwise },
    (abs(roll) / (abs(roll) + 2)).powi(2),
  )
}
