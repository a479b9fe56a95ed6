// Chooses which cells a press of Fill, or a click on a tunnel, packs with sand. Sand decides
// whether each is allowed.
import ./layout { Cell, Outlet, cell_count, column_of, squared_distance, squared_gap_to_river }
import ./sand { Sand, has_grains_for, is_untouched, is_whole }
import ./tracing { depth, digger_of, is_in_tunnel, keeps_outlets }

// Each press or click buries one bag, and fills up to this many cells.
pub const cells_per_bag = 20

// A tunnel's cells from the farthest along it, then the nearest to the riverbed, then the leftmost.
fn queue(ground: Sand, outlet: Outlet) -> List<Cell> {
  claim every cell: Cell { result.has(cell) == is_in_tunnel(ground, outlet, cell) }
  claim every i, a in result {
    every j, b in result {
      if i < j { goes_before(ground, a, b) }
    }
  }

  tracing.tunnel(ground, outlet)
    .sorted_by(cell => (-ground.reach_of(cell), squared_gap_to_river(cell), column_of(cell)))
}

pub fn can_fill(ground: Sand, outlet: Outlet) -> Bool {
  claim result == is_fillable(ground, outlet)

  cell = queue(ground, outlet).first() else return false

  // The cell that's first in the queue settles the answer.
  proof next_cell_decides(ground, outlet, cell)
  ground.can_refill(cell)
}

// Fills an outlet's tunnel from its far end. Returns false if it filled nothing.
pub fn fill(edit ground: Sand, outlet: Outlet) -> Bool {
  claim result or identical(ground, old ground)
  claim result == (ground.put_back > old ground.put_back)
  claim result == is_fillable(old ground, outlet) and is_filled(old ground, ground, outlet)
  claim keeps_outlets(old ground, ground)

  cells = queue(ground, outlet)
  for done, cell in cells {
    invariant done <= cells_per_bag and ground.put_back == old ground.put_back + done * 3
    invariant every at, other in cells {
      if at < done { is_whole(ground, other) } else { is_untouched(old ground, ground, other) }
    }

    invariant every other: Cell { cells.has(other) or is_untouched(old ground, ground, other) }
    invariant tracing.keeps_ways_out(old ground, ground)
    invariant sand.is_drawn_in_order(old ground.heaps, ground.heaps, outlet)
    invariant ground.lifted == old ground.lifted and identical(ground.soil, old ground.soil)
    invariant done > 0 or identical(ground, old ground)
    invariant done == 0 or is_fillable(old ground, outlet)

    proof keeps_diggers(old ground, ground)
    prove is_next(ground, outlet, cell)
    proof next_cell_decides(ground, outlet, cell)
    if done == cells_per_bag or not ground.refill(cell, outlet) { return done > 0 }
  }

  proof keeps_diggers(old ground, ground)
  not cells.is_empty()
}

// Fills the tunnel that `spot` is in from its ends, always taking the one that's nearest to the
// spot. Returns false if it filled nothing.
pub fn fill_near(edit ground: Sand, spot: Cell) -> Bool {
  require ground.is_open(spot)
  claim result or identical(ground, old ground)
  claim result == (ground.put_back > old ground.put_back)
  claim result == has_filled(old ground, ground)
  claim digger_of(old ground, spot) is some(digger)
    and result == is_fillable_near(old ground, digger, spot)
    and is_filled_near(old ground, ground, digger, spot)
  claim keeps_outlets(old ground, ground)

  // Each cell is the nearest end that's left when its turn comes.
  claim before Sand.refill(now, cell, source) {
    digger_of(old ground, spot) == source and is_nearest_end(now, source, spot, cell)
  }

  outlet = tracing.diggers(ground).get(spot) else panic("the spot is hollow")
  for done in 0..cells_per_bag {
    invariant ground.put_back == old ground.put_back + done * 3
    invariant is_only_refilled(old ground, ground, outlet)
    invariant is_nearest_first(old ground, ground, outlet, spot)
    invariant tracing.keeps_ways_out(old ground, ground)
    invariant done > 0 or identical(ground, old ground)
    invariant done == 0
      or (has_filled(old ground, ground) and is_fillable_near(old ground, outlet, spot))

    proof keeps_diggers(old ground, ground)
    cell = nearest_end(ground, outlet, spot) else return done > 0
    if not ground.refill(cell, outlet) { return done > 0 }
  }

  proof keeps_diggers(old ground, ground)
  true
}

fn nearest_end(ground: Sand, outlet: Outlet, spot: Cell) -> Cell? {
  claim match result {
    some(cell) => is_nearest_end(ground, outlet, spot, cell)
    none => every cell: Cell { not is_in_tunnel(ground, outlet, cell) }
  }

  cells = queue(ground, outlet)

  // A tunnel always has an end, which is the cell that Fill would take.
  proof {
    if cells.first() is some(first) { next_cell_decides(ground, outlet, first) }
  }

  // Of several as near, this takes the first in the queue.
  cells.filter(cell => ground.is_end(cell)).min_by(cell => squared_distance(cell, spot))
}

proof fn keeps_diggers(before: Sand, after: Sand) {
  require tracing.keeps_ways_out(before, after)
  claim keeps_outlets(before, after)

  prove every cell: Cell { tracing.keeps_outlet(before, after, cell) } by {
    tracing.keeps_digger(before, after, cell)
  }
}

// A hollow whose way out was through the next cell would be farther along the same tunnel. So Sand
// only ever refuses that cell for want of grains.
proof fn next_cell_decides(ground: Sand, outlet: Outlet, cell: Cell) {
  require is_next(ground, outlet, cell)
  claim sand.is_dead_end(ground, cell)
  claim is_fillable(ground, outlet) == has_grains_for(ground, cell)
}

// The rest of this file defines the words that the claims use.

spec fn goes_before(ground: Sand, a: Cell, b: Cell) -> Bool {
  if depth(ground, a) != depth(ground, b) { return depth(ground, a) > depth(ground, b) }
  (gap_a, gap_b) = (squared_gap_to_river(a), squared_gap_to_river(b))
  if gap_a != gap_b { gap_a < gap_b } else { a / 30 < b / 30 }
}

spec fn is_next(ground: Sand, outlet: Outlet, cell: Cell) -> Bool {
  is_in_tunnel(ground, outlet, cell) and every other: Cell {
    other == cell or not is_in_tunnel(ground, outlet, other) or goes_before(ground, cell, other)
  }
}

pub spec fn is_fillable(ground: Sand, outlet: Outlet) -> Bool {
  any cell: Cell {
    is_next(ground, outlet, cell) and has_grains_for(ground, cell)
  }
}

// Up to 20 cells of this tunnel are whole again, the first ones in its order, and nothing else has
// changed but the heaps. It's only fewer if the next cell can't be filled.
pub spec fn is_filled(before: Sand, after: Sand, outlet: Outlet) -> Bool {
  is_in_order = every filled: Cell {
    every left: Cell {
      if before.is_open(filled)
          and not after.is_open(filled)
          and is_in_tunnel(before, outlet, left)
          and after.is_open(left) {
        goes_before(before, filled, left)
      }
    }
  }

  grains = after.put_back - before.put_back
  is_only_refilled(before, after, outlet)
    and is_in_order
    and (grains == 20 * 3 or (0 <= grains < 20 * 3 and not is_fillable(after, outlet)))
}

pub spec fn has_filled(before: Sand, after: Sand) -> Bool {
  any cell: Cell { before.is_open(cell) and not after.is_open(cell) }
}

spec fn is_nearer(ground: Sand, spot: Cell, a: Cell, b: Cell) -> Bool {
  (to_a, to_b) = (squared_distance(a, spot), squared_distance(b, spot))
  to_a < to_b or (to_a == to_b and goes_before(ground, a, b))
}

spec fn is_end_of(ground: Sand, outlet: Outlet, cell: Cell) -> Bool {
  is_in_tunnel(ground, outlet, cell) and sand.is_dead_end(ground, cell)
}

spec fn is_nearest_end(ground: Sand, outlet: Outlet, spot: Cell, cell: Cell) -> Bool {
  is_end_of(ground, outlet, cell) and every other: Cell {
    other == cell or not is_end_of(ground, outlet, other) or is_nearer(ground, spot, cell, other)
  }
}

pub spec fn is_fillable_near(ground: Sand, outlet: Outlet, spot: Cell) -> Bool {
  any cell: Cell {
    is_nearest_end(ground, outlet, spot, cell) and has_grains_for(ground, cell)
  }
}

// Up to 20 cells of this tunnel are whole again, and nothing else has changed but the heaps. It's
// only fewer if the nearest end that's left can't be filled.
pub spec fn is_filled_near(before: Sand, after: Sand, outlet: Outlet, spot: Cell) -> Bool {
  grains = after.put_back - before.put_back
  is_only_refilled(before, after, outlet)
    and is_nearest_first(before, after, outlet, spot)
    and (grains == 20 * 3 or (0 <= grains < 20 * 3 and not is_fillable_near(after, outlet, spot)))
}

// Each cell that was filled is nearer to the spot than any end that was passed over.
spec fn is_nearest_first(before: Sand, after: Sand, outlet: Outlet, spot: Cell) -> Bool {
  every filled: Cell {
    every left: Cell {
      if before.is_open(filled)
          and not after.is_open(filled)
          and is_end_of(before, outlet, left)
          and after.is_open(left) {
        is_nearer(before, spot, filled, left)
      }
    }
  }
}

// Cells of this tunnel may be whole again, from the heaps in their order, and that's all.
spec fn is_only_refilled(before: Sand, after: Sand, outlet: Outlet) -> Bool {
  is_only_the_tunnel = every cell: Cell {
    is_untouched(before, after, cell)
      or (is_in_tunnel(before, outlet, cell) and is_whole(after, cell))
  }

  is_only_the_tunnel
    and sand.is_drawn_in_order(before.heaps, after.heaps, outlet)
    and after.lifted == before.lifted
    and identical(after.soil, before.soil)
}
