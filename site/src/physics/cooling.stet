// The heat that crosses the glass and the surface. The base is thick enough to pass none.
import shading { smoothstep }
import ./drink { Cell, Drink, Edge, full_cell }
import ./grid { columns, rows }

// Something outside the drink. Its `contact` is how many millimeters of liquid it would bring to
// its own temperature in a second.
data Outside { degrees: F32, contact: F32 }

pub const room_degrees: F32 = 18
pub const hand_degrees: F32 = 37

const air_by_glass = Outside { degrees: room_degrees, contact: 0.012 }
const air_over_foam = Outside { degrees: room_degrees, contact: 0.005 }
const ice = Outside { degrees: 0, contact: 0.12 }
const hand = Outside { degrees: hand_degrees, contact: 0.3 }

// How far above the bottom each one is held, in millimeters. The hand is on the left of the glass,
// and the ice on the right.
pub data Touches { hand: F32? = none, ice: F32? = none }

// Each covers this much of the wall, above and below where it's held.
pub const hand_reach: F32 = 22
pub const ice_reach: F32 = 13

pub fn cool(edit drink: Drink, touches: Touches, cell_height: F32, seconds: F32) {
  // Nothing changes but the heat of the cells that touch a side wall or the surface.
  claim drink.in_jug == old drink.in_jug
  claim only_edges_differ(old drink.cells, drink.cells)

  for row in 0..rows {
    height = (F32(rows - row) - 0.5) * cell_height
    (by_hand, by_ice) =
      (cover(touches.hand, hand_reach, height), cover(touches.ice, ice_reach, height))
    exposure = cell_height * seconds
    air_by_glass.draw_heat(edit drink, :left_wall(row), exposure * (1 - by_hand))
    hand.draw_heat(edit drink, :left_wall(row), exposure * by_hand)
    air_by_glass.draw_heat(edit drink, :right_wall(row), exposure * (1 - by_ice))
    ice.draw_heat(edit drink, :right_wall(row), exposure * by_ice)
  }

  for column in 0..columns {
    air_over_foam.draw_heat(edit drink, :surface(column), seconds)
  }
}

spec fn only_edges_differ(before: [Cell], after: [Cell]) -> Bool {
  before.size == after.size and every i in 0..before.size {
    is_at_edge = i < columns or i % columns == 0 or i % columns == columns - 1
    after[i].coffee == before[i].coffee
      and after[i].milk == before[i].milk
      and (is_at_edge or after[i].heat == before[i].heat)
  }
}

// How much of the wall at this height is covered by something that reaches so far each way.
fn cover(held_at: F32?, reach: F32, height: F32) -> F32 {
  middle = held_at else return 0
  smoothstep(reach + 3, reach - 3, (height - middle).abs())
}

// `exposure` is a length of the edge times a time.
fn Outside.draw_heat(self, edit drink: Drink, edge: Edge, exposure: F32) {
  cell = drink.cells[edge.cell()]
  warmer_by = F32(cell.heat) / F32(max(cell.volume(), 1)) - @degrees
  drink.lose_heat(edge, (warmer_by * @contact * exposure * F32(full_cell)).to_int_clamped())
}
