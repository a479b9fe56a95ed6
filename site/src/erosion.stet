// Chooses which grains the water tries to move. Sand decides whether each move is allowed.
import random { Rng }
import ./layout { Cell, Side, are_adjacent, cell_count, neighbor }
import ./sand { Sand }

// The chance that a grain comes loose in one turn, where the drop in head is twice its grip.
const looseness = 0.065

// Gives the water in each open cell one tug at each of its walls. Returns whether a tunnel grew.
pub fn scour(edit ground: Sand, heads: [F64], edit rng: Rng) -> Bool {
  require heads.size == cell_count

  // Sand that no strong flow pulls toward an opening stays where it is.
  claim every cell in 0..cell_count {
    ground.missing[cell] == (old ground.missing)[cell] or is_pulled(ground, heads, cell)
  }

  var has_grown = false
  for cell in 0..cell_count {
    if not ground.has_room(cell) { continue }
    for side in Side.all {
      wall = neighbor(cell, side) else continue
      :sand(grip) = ground.soil[wall] else continue
      excess = (heads[wall] - heads[cell]) / grip - 1.0
      if rng.chance(excess * looseness)
          and ground.lift(wall, cell, heads)
          and ground.is_open(wall) {
        has_grown = true
      }
    }
  }

  has_grown
}

spec fn is_pulled(ground: Sand, heads: [F64], cell: Cell) -> Bool {
  require heads.size == cell_count

  :sand(grip) = ground.soil[cell] else return false
  any next in 0..cell_count {
    are_adjacent(cell, next)
      and ground.reach[next] is not none
      and heads[cell] - heads[next] >= grip
  }
}

// Moves each grain in the water one cell on. Those in front go first, to make room for the rest.
pub fn carry(edit ground: Sand, heads: [F64]) {
  require heads.size == cell_count
  claim ground.missing == old ground.missing and ground.heaps == old ground.heaps

  var laden = List<Cell>()
  for cell in 0..cell_count {
    if ground.carried[cell] is not none { laden.push(cell) }
  }

  for cell in laden.sorted_by(cell => heads[cell]) {
    if downstream(ground, heads, cell) is some(next) { _ = ground.drift(cell, next, heads) }
  }
}

fn downstream(ground: Sand, heads: [F64], cell: Cell) -> Cell? {
  layout.neighbors(cell).filter(next => ground.has_room(next)).min_by(next => heads[next])
}
