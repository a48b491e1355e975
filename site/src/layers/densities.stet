// The drink as the census sees it, which is a whole number for each cell.
import ../physics/blend { Blend, coffee_lift }
import ../physics/grid { cell_count }

// Each cell's weight, in hundredths of a mm/s².
pub type Densities = List<i32> where it.size == cell_count

const units_per_weight: F32 = 100

// Pure milk is this much denser than pure coffee that's as warm. It comes to 16,000.
pub const black_to_white = (coffee_lift * units_per_weight).to_int_clamped()

// An edge that rises by 94% of that is black on white to any eye.
pub const nearly_black_to_white = black_to_white * 15 / 16

pub fn densities_in(blend: Blend) -> Densities {
  blend.weights().map(weight => i32((weight * units_per_weight).to_int_clamped()))
}
