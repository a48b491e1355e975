// The stream of coffee: how much it brings, where it lands, and how hard it drives down.
import shading { smoothstep }
import ./currents { Currents }
import ./drink { Drink, full_cell, shot }
import ./grid { cell_count, columns, rows }
import ./transport { Flow }

pub const lowest = 1
pub const highest = 50
pub const slowest = 5
pub const fastest = 35

// The spout's height above the rim, in millimeters.
pub type Height = Int where lowest <= it <= highest

// How much of the jug goes in a second, in percent.
pub type Speed = Int where slowest <= it <= fastest

// `lands_at` is in millimeters from the left wall.
pub data Pour { height: Height = 36, speed: Speed = 20, lands_at: F32 = 35 }

// The stream's half width, and the depth over which it gives up its momentum, in millimeters.
const radius: F32 = 4
const plunge_depth: F32 = 20

// No hand is quite steady, and the tremor is what sets the stream curling.
pub fn Pour.wobbled(self, seconds: F64) -> Pour {
  Pour { ..self, lands_at: @lands_at + 2 * F32((seconds * 4.5).sin()) }
}

// This is in mm² a second, since the glass is flat.
fn Pour.rate(self) -> F32 { F32(shot / full_cell) * F32(@speed) / 100 }

pub fn Pour.seconds_left(self, drink: Drink) -> F32 { F32(drink.in_jug) / F32(full_cell) / @rate() }

// The share of the stream that lands to the left of x.
fn Pour.share_left_of(self, x: Int) -> F32 {
  middle = @lands_at.clamp(radius, F32(columns) - radius)
  smoothstep(middle - radius, middle + radius, F32(x))
}

// The stream slackens as the jug empties. So the first coffee goes deepest and the last stays on
// top, which leaves a smooth blend from light to dark.
pub fn Pour.drive(self, edit currents: Currents, drink: Drink, seconds: F32) {
  fullness = F32(drink.in_jug) / F32(shot)
  landing_speed = 180 * F32(@height).sqrt() * (0.1 + 0.9 * fullness)
  momentum = @rate() * landing_speed * seconds
  for x in 0..columns {
    share = @share_left_of(x + 1) - @share_left_of(x)
    if share == 0 { continue }
    for y in 1..rows {
      currents.push_down(x, y, momentum * share * (-F32(y) / plunge_depth).exp() / plunge_depth)
    }
  }

  currents.set_inflow(x => @rate() * (@share_left_of(x) - F32(x) / F32(columns)))
}

// Adds one step's coffee, and has the flow spread its volume so that every cell gains the same.
pub fn Pour.land(self, edit drink: Drink, edit flow: Flow) {
  claim drink.in_jug == old drink.in_jug - flow.rise * cell_count
  claim flow.rise >= 0 and (flow.rise > 0 or old drink.in_jug < cell_count)
  claim identical(flow.seconds, old flow.seconds)

  wanted = (@rate() * flow.seconds * F32(full_cell) / F32(cell_count)).to_int_clamped(1, full_cell)
  flow.rise = min(wanted, drink.in_jug / cell_count)
  total = flow.rise * cell_count
  var landed = 0
  for x in 1..=columns {
    invariant drink.in_jug == old drink.in_jug - landed and 0 <= landed <= total

    // Whatever the rounding, it has all landed by the right wall.
    least = if x == columns { total } else { landed }
    so_far = (F64(total) * F64(@share_left_of(x))).to_int_clamped(least, total)
    drink.pour(x - 1, so_far - landed)
    flow.stream[x] = flow.rise * rows * x - so_far
    landed = so_far
  }
}
