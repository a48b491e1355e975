// The heat that crosses the glass and the surface. The base is thick enough to pass none.
import shading { smoothstep }
import ./drink { Cell, Drink, Edge, coffee_degrees, full_cell }
import ./grid { Column, columns, rows }

// Something outside the drink. Its `contact` is how many millimeters of liquid it would bring to
// its own temperature in a second.
data Outside { degrees: F32, contact: F32 }

pub const room_degrees: F32 = 18
pub const hand_degrees: F32 = 37

const air_by_glass = Outside { degrees: room_degrees, contact: 0.012 }
const air_over_foam = Outside { degrees: room_degrees, contact: 0.005 }
const ice = Outside { degrees: 0, contact: 0.12 }
const hand = Outside { degrees: hand_degrees, contact: 0.3 }

// How far above the bottom each one is held, in millimeters. The hand is on the left of the glass,
// and the ice on the right.
pub data Touches { hand: F32? = none, ice: F32? = none }

// Each covers this much of the wall, above and below where it's held.
pub const hand_reach: F32 = 22
pub const ice_reach: F32 = 13

pub fn cool(edit drink: Drink, touches: Touches, cell_height: F32, seconds: F32) {
  // Nothing changes but the heat of the cells that touch a side wall or the surface.
  claim drink.in_jug == old drink.in_jug
  claim only_edges_differ(old drink.cells, drink.cells)

  for row in 0..rows {
    height = (F32(rows - row) - 0.5) * cell_height
    (by_hand, by_ice) =
      (cover(touches.hand, hand_reach, height), cover(touches.ice, ice_reach, height))
    exposure = cell_height * seconds
    air_by_glass.draw_heat(edit drink, :left_wall(row), exposure * (1 - by_hand))
    hand.draw_heat(edit drink, :left_wall(row), exposure * by_hand)
    air_by_glass.draw_heat(edit drink, :right_wall(row), exposure * (1 - by_ice))
    ice.draw_heat(edit drink, :right_wall(row), exposure * by_ice)
  }

  for column in 0..columns {
    air_over_foam.draw_heat(edit drink, :surface(column), seconds)
  }
}

spec fn only_edges_differ(before: [Cell], after: [Cell]) -> Bool {
  before.size == after.size and every i in 0..before.size {
    is_at_edge = i < columns or i % columns == 0 or i % columns == columns - 1
    after[i].coffee == before[i].coffee
      and after[i].milk == before[i].milk
      and (is_at_edge or after[i].heat == before[i].heat)
  }
}

// A warmth that the drink can be kept at, in thousandths of a degree. Nothing is hotter than
// coffee.
pub type Warmth = Int where 0 <= it <= 1000 * coffee_degrees

// Coffee that has just landed would warm a drink that's being kept as it is. So the heat that's
// too much leaves through the surface there, up to all that this coffee brought.
pub fn temper(edit drink: Drink, column: Column, poured: Size, kept_at: Warmth) {
  // Nothing changes but the heat of that cell at the surface.
  claim drink.in_jug == old drink.in_jug
  claim drink.lost_through_glass == old drink.lost_through_glass
  claim only_edges_differ(old drink.cells, drink.cells)
  claim every i in 0..drink.cells.size { i == column or drink.cells[i] == (old drink.cells)[i] }

  too_much = (1000 * drink.heat() - kept_at * drink.volume()) / 1000
  drink.lose_heat(:surface(column), too_much.clamp(0, poured * coffee_degrees))
}

// How much more heat there is than there would be at that warmth, in thousandths of a unit.
pub spec fn surplus(drink: Drink, kept_at: Warmth) -> Int {
  1000 * drink.cells.sum(cell => cell.heat)
    - kept_at * (drink.cells.sum(cell => cell.milk) + drink.cells.sum(cell => cell.coffee))
}

// The drink has lost no heat, and is no further from that warmth, apart from rounding to a unit.
pub spec fn has_kept_warm(before: Drink, after: Drink, kept_at: Warmth) -> Bool {
  after.cells.sum(cell => cell.heat) >= before.cells.sum(cell => cell.heat)
    and min(surplus(before, kept_at), 0) <= surplus(after, kept_at)
    and surplus(after, kept_at) <= max(surplus(before, kept_at), 1000)
}

// How much of the wall at this height is covered by something that reaches so far each way.
fn cover(held_at: F32?, reach: F32, height: F32) -> F32 {
  middle = held_at else return 0
  smoothstep(reach + 3, reach - 3, (height - middle).abs())
}

// `exposure` is a length of the edge times a time.
fn Outside.draw_heat(self, edit drink: Drink, edge: Edge, exposure: F32) {
  cell = drink.cells[edge.cell()]
  warmer_by = F32(cell.heat) / F32(max(cell.volume(), 1)) - @degrees
  drink.lose_heat(edge, (warmer_by * @contact * exposure * F32(full_cell)).to_int_clamped())
}
