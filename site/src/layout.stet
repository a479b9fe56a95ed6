// Where things are in the cross-section. Lengths are in cells of the buried sand's grid. x runs
// from the river toward the farm, and y runs up from the level of the field.
pub const columns = 180
pub const rows = 30
pub const cell_count = columns * rows

// A blanket of clay lies between the field and the sand.
pub const clay_depth = 7

// In this many columns on the left, the river has cut through the clay and runs on bare sand.
pub const riverbed_columns = 22

pub type Column = Int where 0 <= it < columns

// Row 0 is just under the clay.
pub type Row = Int where 0 <= it < rows

// Cells are numbered down each column in turn. That keeps neighbors' numbers close together, which
// makes the seepage quick to solve.
pub type Cell = Int where 0 <= it < cell_count

pub fn cell_at(column: Column, row: Row) -> Cell {
  claim column_of(result) == column and row_of(result) == row

  column * rows + row
}

pub fn column_of(cell: Cell) -> Column { cell / rows }
pub fn row_of(cell: Cell) -> Row { cell % rows }

// The shortest straight line from a cell's edge or corner to the bare riverbed, which lies on top
// of row 0. It's squared, to keep it a whole number.
pub fn squared_gap_to_river(cell: Cell) -> Int {
  claim every x in column_of(cell)..=column_of(cell) + 1 {
    every y in row_of(cell)..=row_of(cell) + 1 {
      every bed in 0..=riverbed_columns { result <= (x - bed) * (x - bed) + y * y }
    }
  }

  claim any bed in 0..=riverbed_columns {
    result == (column_of(cell) - bed) * (column_of(cell) - bed) + row_of(cell) * row_of(cell)
  }

  (along, down) = (max(column_of(cell) - riverbed_columns, 0), row_of(cell))
  along * along + down * down
}

// The straight line between two cells' middles, squared.
pub fn squared_distance(a: Cell, b: Cell) -> Int {
  claim result == (a / 30 - b / 30) * (a / 30 - b / 30) + (a % 30 - b % 30) * (a % 30 - b % 30)

  (along, down) = (column_of(a) - column_of(b), row_of(a) - row_of(b))
  along * along + down * down
}

// The weak spots in the clay, where water can break out.
pub table Outlet | column: Column | label: Str {
  toe            | 85             | "Bank toe"
  post           | 103            | "Fence post"
  molehill       | 121            | "Molehill"
  stump          | 139            | "Old stump"
}

pub const outlet_count = 4

// The cell at the bottom of an outlet's crack.
pub fn Outlet.throat(self) -> Cell { cell_at(@column, 0) }

pub type Side = left | right | above | below

pub fn neighbor(cell: Cell, side: Side) -> Cell? {
  claim if result is some(other) { are_adjacent(cell, other) }

  match side {
    :left => Cell.of(cell - rows)
    :right => Cell.of(cell + rows)
    :above => if row_of(cell) == 0 { none } else { cell - 1 }
    :below => if row_of(cell) == rows - 1 { none } else { cell + 1 }
  }
}

pub fn neighbors(cell: Cell) -> List<Cell> {
  claim every other: Cell { result.has(other) == are_adjacent(cell, other) }

  Side.all.filter_map(side => neighbor(cell, side))
}

// The sand's code and its claims both rely on this, so its own claim uses only the cells' numbers.
pub fn are_adjacent(a: Cell, b: Cell) -> Bool {
  spec are_side_by_side = (a - b).abs() == rows
  spec are_stacked = (a - b).abs() == 1 and max(a, b) % rows != 0

  claim result == (are_side_by_side or are_stacked)

  (column_of(a) - column_of(b)).abs() + (row_of(a) - row_of(b)).abs() == 1
}

// Bags are stacked in slots, each as wide as one bag.
pub const slot_width = 3
pub const slot_count = columns / slot_width

pub type Slot = Int where 0 <= it < slot_count

pub fn Outlet.slot(self) -> Slot { @column / slot_width }

// The bank rises from the riverbed to a flat crest, and comes down to the field at its toe.
pub const crest_height = 18
pub const crest_start = 48
pub const crest_end = 57
pub const bank_toe = 78

// The field ends where the farmyard begins.
pub const yard_start = 147
pub const house_column = 172
