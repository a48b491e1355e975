import ../physics/grid { cell_count, columns }
import ./densities { Densities }

pub fn densities_by(density: fn(Int, Int) -> Int) -> Densities {
  List.filled_by(cell_count, i => i32(density(i % columns, i / columns)))
}
