// Finds the cell of a tunnel that the player is pointing at.
import ./layout { Cell, cell_count, column_of, row_of }
import ./sand { Sand }

pub const millimeters_per_cell = 200

// The pointer is on a tunnel if it's within this many millimeters of the middle of one of its
// cells.
const tolerance = 600

// Millimeters from the left edge, and down from the top of the sand. They're whole numbers so that
// rounding can't break a tie.
pub data Point { x: Int, y: Int }

pub fn middle_of(cell: Cell) -> Point {
  Point {
    x: column_of(cell) * millimeters_per_cell + millimeters_per_cell / 2,
    y: row_of(cell) * millimeters_per_cell + millimeters_per_cell / 2,
  }
}

fn Point.squared_distance(self, cell: Cell) -> Int {
  middle = middle_of(cell)
  (@x - middle.x) * (@x - middle.x) + (@y - middle.y) * (@y - middle.y)
}

// The nearest cell of any tunnel, if it's near enough. Cells are numbered down each column in turn,
// so of several as near, the first is the leftmost and then the highest.
pub fn spot_at(ground: Sand, at: Point) -> Cell? {
  var spot: Cell? = none, least = tolerance * tolerance + 1
  for cell in 0..cell_count {
    // A throat that burst has a reach of 0, and is no part of a tunnel.
    if (ground.reach[cell] else 0) > 0 and at.squared_distance(cell) < least {
      (spot, least) = (cell, at.squared_distance(cell))
    }
  }

  spot
}
