// Chooses which grains the water tries to move. Sand decides whether each move is allowed.
import random { Rng }
import ./layout { Cell, Side, are_adjacent, cell_count, neighbor }
import ./sand { Grain, Sand }

// The chance that a grain comes loose in one turn, where the drop in head is twice its grip.
const looseness = 0.065

// Gives the water in each open cell one tug at each of its walls. Returns whether a tunnel grew.
pub fn scour(edit ground: Sand, heads: [F64], edit rng: Rng) -> Bool {
  require heads.size == cell_count

  // Sand that no strong flow pulls toward an opening stays where it is.
  claim every cell in 0..cell_count {
    ground.missing[cell] == (old ground.missing)[cell] or is_pulled(ground, heads, cell)
  }

  // The grains that were in the water stay where they are.
  claim every cell in 0..cell_count {
    (old ground.carried)[cell] is none or ground.carried[cell] == (old ground.carried)[cell]
  }

  // No cell closes or gets a grain back, and one only opens once it has lost them all.
  claim every cell in 0..cell_count { ground.missing[cell] >= (old ground.missing)[cell] }

  claim every cell in 0..cell_count {
    ground.reach[cell] == (old ground.reach)[cell]
      or ((old ground.reach)[cell] is none and ground.missing[cell] == sand.grains_per_cell)
  }

  // The seepage keeps its solver unless this reports a change.
  claim result or ground.reach == old ground.reach
  claim ground.heaps == old ground.heaps and identical(ground.soil, old ground.soil)

  var has_grown = false
  for cell in 0..cell_count {
    if not ground.has_room(cell) { continue }
    for side in Side.all {
      wall = neighbor(cell, side) else continue
      :sand(grip) = ground.soil[wall] else continue
      excess = (heads[wall] - heads[cell]) / grip - 1.0
      if rng.chance(excess * looseness)
          and ground.lift(wall, cell, heads)
          and ground.is_open(wall) {
        has_grown = true
      }
    }
  }

  has_grown
}

pub spec fn is_pulled(ground: Sand, heads: [F64], cell: Cell) -> Bool {
  require heads.size == cell_count

  :sand(grip) = ground.soil[cell] else return false
  any next in 0..cell_count {
    are_adjacent(cell, next)
      and ground.reach[next] is not none
      and heads[cell] - heads[next] >= grip
  }
}

// Moves each grain in the water one cell on. Those in front go first, to make room for the rest.
pub fn carry(edit ground: Sand, heads: [F64]) {
  require heads.size == cell_count
  claim ground.missing == old ground.missing and ground.heaps == old ground.heaps
  claim ground.reach == old ground.reach and identical(ground.soil, old ground.soil)
  claim every cell in 0..cell_count {
    if (old ground.carried)[cell] is some(grain) { is_at_or_just_past(ground, heads, grain, cell) }
  }

  queue = laden_cells(ground, heads)

  // Where each grain that has had its turn ended up.
  spec var ends: [Int] = []
  for turn, cell in queue {
    invariant ends.size == turn
    invariant every i in turn..queue.size {
      ground.carried[queue[i]] == (old ground.carried)[queue[i]]
    }

    invariant every i, end in ends {
      0 <= end < cell_count
        and ground.carried[end] == (old ground.carried)[queue[i]]
        and (end == queue[i] or (are_adjacent(queue[i], end) and heads[end] < heads[queue[i]]))
    }

    invariant every end in ends {
      every i in turn..queue.size { queue[i] != end }
    }

    next = downstream(ground, heads, cell) else cell
    has_moved = ground.drift(cell, next, heads)
    spec ends += [if has_moved { next } else { cell }]
  }
}

// The cells that have a grain in them, from the lowest head to the highest.
fn laden_cells(ground: Sand, heads: [F64]) -> List<Cell> {
  claim every cell in result { ground.carried[cell] is not none }
  claim every cell in 0..cell_count { ground.carried[cell] is none or result.has(cell) }
  claim every i, a in result {
    every j, b in result { i == j or a != b }
  }

  var laden = List<Cell>()
  for cell in 0..cell_count {
    invariant every earlier in laden { earlier < cell }

    if ground.carried[cell] is not none { laden.push(cell) }
  }

  laden.sorted_by(cell => heads[cell])
}

// Whether a grain is in `cell`, or one cell downstream of it.
pub spec fn is_at_or_just_past(ground: Sand, heads: [F64], grain: Grain, cell: Cell) -> Bool {
  require heads.size == cell_count

  ground.carried[cell] == grain or any next in 0..cell_count {
    ground.carried[next] == grain and are_adjacent(cell, next) and heads[next] < heads[cell]
  }
}

fn downstream(ground: Sand, heads: [F64], cell: Cell) -> Cell? {
  layout.neighbors(cell).filter(next => ground.has_room(next)).min_by(next => heads[next])
}
