// The drink is a slice through the middle of the glass, cut into cells. A cell is a millimeter
// wide, and is a millimeter high once the glass is full. There are always as many rows, so they
// stretch as the level rises. Row 0 is at the surface.

pub const columns = 72
pub const rows = 136
pub const cell_count = columns * rows

pub type Column = Int where 0 <= it < columns
pub type Row = Int where 0 <= it < rows
pub type CellIndex = Int where 0 <= it < cell_count

pub const all_columns: List<Column> = List.filled_by(columns, column => column)

pub inline fn cell_at(column: Column, row: Row) -> CellIndex { row * columns + column }

// Two cells share a side. The last of one row and the first of the next don't.
pub spec fn are_neighbors(one: CellIndex, other: CellIndex) -> Bool {
  (one % columns - other % columns).abs() + (one / columns - other / columns).abs() == 1
}

// The currents are kept at the cells' corners, of which there's one more in each direction.
pub const corners_across = columns + 1
pub const corner_count = corners_across * (rows + 1)

pub inline fn corner_at(x: Int, y: Int) -> Int { y * corners_across + x }
