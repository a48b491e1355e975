// What's in the glass, counted in whole units. Other modules can only change a Drink through these
// methods, so its books balance whatever the currents ask of it.
import ./grid { CellIndex, Column, Row, are_neighbors, cell_at, cell_count, columns }

// A cell of a full glass holds this many units of liquid.
pub const full_cell = 100_000_000
const milk_per_cell = full_cell / 4 * 3

pub const milk_served = milk_per_cell * cell_count
pub const shot = (full_cell - milk_per_cell) * cell_count

// One unit of heat warms one unit of liquid by a degree, and liquid at 0 °C has none.
pub const milk_degrees = 40
pub const coffee_degrees = 50

pub data Cell { coffee: Int, milk: Int, heat: Int }

pub inline fn Cell.volume(self) -> Int { @coffee + @milk }

// What crosses from one cell to another. The part of `volume` that isn't coffee is milk, and a
// negative amount goes the other way.
pub data Parcel { volume: Int, coffee: Int, heat: Int }

// The only places where heat can leave the drink, or come into it from outside.
pub type Edge = left_wall(Row) | right_wall(Row) | surface(Column)

pub fn Edge.cell(self) -> CellIndex {
  claim (result % columns, result / columns) == match self {
    :left_wall(row) => (0, row)
    :right_wall(row) => (columns - 1, row)
    :surface(column) => (column, 0)
  }

  match self {
    :left_wall(row) => cell_at(0, row)
    :right_wall(row) => cell_at(columns - 1, row)
    :surface(column) => cell_at(column, 0)
  }
}

// Only `duplicate` can copy it, so a claim can rule out putting an earlier drink in its place.
pub unique type Drink {
  pub readonly cells: List<Cell>,
  pub readonly in_jug: Int = shot,
  pub readonly lost_through_glass: Int = 0,
  pub readonly lost_through_surface: Int = 0,
} where cells.size == cell_count
  claim @cells.sum(cell => cell.milk) == milk_served
  claim @cells.sum(cell => cell.coffee) + @in_jug == shot
  claim @cells.sum(cell => cell.heat) + @lost_through_glass + @lost_through_surface
    == milk_served * milk_degrees + (shot - @in_jug) * coffee_degrees
  // The books can't be balanced by a debt.
  claim 0 <= @in_jug <= shot
  claim every cell in @cells { cell.coffee >= 0 and cell.milk >= 0 and cell.heat >= 0 }
  // There's one way for coffee to leave the jug, and one for heat to leave the drink.
  claim every method except [pour] { @in_jug == old @in_jug }
  claim every method except [lose_heat] {
    @lost_through_glass == old @lost_through_glass
      and @lost_through_surface == old @lost_through_surface
  }

// A glass of warm milk, with the coffee still in its jug.
pub fn Drink.new() -> Drink {
  milk = Cell { coffee: 0, milk: milk_per_cell, heat: milk_per_cell * milk_degrees }
  Drink { cells: List.filled(cell_count, milk) }
}

pub fn Drink.duplicate(self) -> Drink {
  claim identical(result, self)

  Drink {
    cells: @cells,
    in_jug: @in_jug,
    lost_through_glass: @lost_through_glass,
    lost_through_surface: @lost_through_surface,
  }
}

// No heat has crossed the glass or the surface, and the drink has gained all that any coffee
// brought.
pub spec fn has_kept_its_heat(before: Drink, after: Drink) -> Bool {
  after.lost_through_glass == before.lost_through_glass
    and after.lost_through_surface == before.lost_through_surface
    and after.cells.sum(cell => cell.heat)
      == before.cells.sum(cell => cell.heat) + 50 * (before.in_jug - after.in_jug)
}

// Pours coffee onto the surface, for as long as the jug has any.
pub fn Drink.pour(edit self, column: Column, wanted: Size) {
  spec poured = min(wanted, old @in_jug)
  claim @in_jug == old @in_jug - poured
  claim @cells[column].coffee == (old @cells)[column].coffee + poured
  claim every i in 0..cell_count { i == column or @cells[i] == (old @cells)[i] }

  amount = min(wanted, @in_jug)
  cell = @cells[column]
  @cells[column] = Cell {
    ..cell,
    coffee: cell.coffee + amount,
    heat: cell.heat + amount * coffee_degrees,
  }

  @in_jug -= amount
}

// Moves a parcel between two neighbors, or the nearest thing to it that they can afford.
pub inline fn Drink.carry(edit self, from: CellIndex, to: CellIndex, wanted: Parcel) {
  require from != to
  proved require are_neighbors(from, to)
  claim @cells.sum(cell => cell.heat) == (old @cells).sum(cell => cell.heat)
  claim every i in 0..cell_count { i == from or i == to or @cells[i] == (old @cells)[i] }
  claim if can_afford((old @cells)[from], (old @cells)[to], wanted) {
    @cells[to].coffee == (old @cells)[to].coffee + wanted.coffee
      and @cells[to].milk == (old @cells)[to].milk + wanted.volume - wanted.coffee
      and @cells[to].heat == (old @cells)[to].heat + wanted.heat
  }

  (giver, taker) = (@cells[from], @cells[to])
  volume = wanted.volume.clamp(-taker.volume(), giver.volume())

  // If a cell runs short of one liquid, the other makes up the volume.
  coffee = wanted.coffee.clamp(
    max(-taker.coffee, volume - giver.milk),
    min(giver.coffee, volume + taker.milk),
  )
  milk = volume - coffee
  heat = wanted.heat.clamp(-taker.heat, giver.heat)
  @cells[from] = Cell {
    coffee: giver.coffee - coffee,
    milk: giver.milk - milk,
    heat: giver.heat - heat,
  }

  @cells[to] = Cell {
    coffee: taker.coffee + coffee,
    milk: taker.milk + milk,
    heat: taker.heat + heat,
  }
}

spec fn can_afford(giver: Cell, taker: Cell, parcel: Parcel) -> Bool {
  -taker.coffee <= parcel.coffee <= giver.coffee
    and -taker.milk <= parcel.volume - parcel.coffee <= giver.milk
    and -taker.heat <= parcel.heat <= giver.heat
}

// Lets heat out of the cell at an edge, or into it if the amount is negative.
pub fn Drink.lose_heat(edit self, edge: Edge, wanted: Int) {
  spec touched = (old @cells)[edge.cell()]
  spec lost = min(wanted, touched.heat)
  claim @cells[edge.cell()] == Cell { ..touched, heat: touched.heat - lost }
  claim @lost_through_surface
    == old @lost_through_surface + (if edge is :surface(_) { lost } else { 0 })
  claim every i in 0..cell_count { i == edge.cell() or @cells[i] == (old @cells)[i] }

  cell = @cells[edge.cell()]
  amount = min(wanted, cell.heat)
  @cells[edge.cell()] = Cell { ..cell, heat: cell.heat - amount }
  match edge {
    :left_wall(_) | :right_wall(_) => @lost_through_glass += amount
    :surface(_) => @lost_through_surface += amount
  }
}
