// Finds the cell of a tunnel that the player is pointing at.
import ./layout { Cell, Outlet, cell_count, column_of, row_of }
import ./sand { Sand }
import ./tracing { is_in_tunnel }

pub const millimeters_per_cell = 200

// The pointer is on a tunnel if it's within this many millimeters of the middle of one of its
// cells.
const tolerance = 600

// Millimeters from the left edge, and down from the top of the sand. They're whole numbers so that
// rounding can't break a tie.
pub data Point { x: Int, y: Int }

pub fn middle_of(cell: Cell) -> Point {
  Point {
    x: column_of(cell) * millimeters_per_cell + millimeters_per_cell / 2,
    y: row_of(cell) * millimeters_per_cell + millimeters_per_cell / 2,
  }
}

fn Point.squared_distance(self, cell: Cell) -> Int {
  claim result == squared_gap(self, cell)

  middle = middle_of(cell)
  (@x - middle.x) * (@x - middle.x) + (@y - middle.y) * (@y - middle.y)
}

// The nearest cell of any tunnel, if it's near enough. Cells are numbered down each column in turn,
// so of several as near, the first is the leftmost and then the highest.
pub fn spot_at(ground: Sand, at: Point) -> Cell? {
  claim (result is not none) == is_on_tunnel(ground, at)
  claim if result is some(cell) { is_spot(ground, at, cell) }

  var spot: Cell? = none, least = tolerance * tolerance + 1
  for cell in 0..cell_count {
    invariant match spot {
      some(best) =>
        best < cell and is_dug(ground, best) and least == squared_gap(at, best) <= 600 * 600
      none => least == 600 * 600 + 1
    }

    invariant every other in 0..cell {
      not is_dug(ground, other)
        or squared_gap(at, other) > least
        or (squared_gap(at, other) == least and other >= (spot else 0))
    }

    // A throat that burst has a reach of 0, and is no part of a tunnel.
    if (ground.reach[cell] else 0) > 0 and at.squared_distance(cell) < least {
      (spot, least) = (cell, at.squared_distance(cell))
    }
  }

  spot
}

// The rest of this file defines the words that the claims use.

spec fn squared_gap(at: Point, cell: Cell) -> Int {
  (along, down) = (at.x - (cell / 30 * 200 + 100), at.y - (cell % 30 * 200 + 100))
  along * along + down * down
}

spec fn is_dug(ground: Sand, cell: Cell) -> Bool {
  any outlet: Outlet { is_in_tunnel(ground, outlet, cell) }
}

pub spec fn is_on_tunnel(ground: Sand, at: Point) -> Bool {
  any cell: Cell { is_dug(ground, cell) and squared_gap(at, cell) <= 600 * 600 }
}

// No tunnel's cell is nearer, or as near and farther left, or as near and right above it.
pub spec fn is_spot(ground: Sand, at: Point, spot: Cell) -> Bool {
  is_dug(ground, spot) and every other: Cell {
    not is_dug(ground, other)
      or squared_gap(at, spot) < squared_gap(at, other)
      or (squared_gap(at, spot) == squared_gap(at, other)
        and (spot / 30 < other / 30 or (spot / 30 == other / 30 and spot % 30 <= other % 30)))
  }
}
