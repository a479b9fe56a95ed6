// Chooses which cells one press of Fill packs with sand. Sand decides whether each is allowed.
import ./layout { Cell, Outlet, column_of, squared_gap_to_river }
import ./sand { Sand }
import ./tracing

pub const cells_per_press = 20

// A tunnel's cells from the farthest along it, then the nearest to the riverbed, then the leftmost.
fn queue(ground: Sand, outlet: Outlet) -> List<Cell> {
  tracing.tunnel(ground, outlet)
    .sorted_by(cell => (-ground.reach_of(cell), squared_gap_to_river(cell), column_of(cell)))
}

pub fn can_fill(ground: Sand, outlet: Outlet) -> Bool {
  queue(ground, outlet).first() is some(cell) and ground.can_refill(cell)
}

pub fn fill(edit ground: Sand, outlet: Outlet) {
  for done, cell in queue(ground, outlet) {
    if done == cells_per_press or not ground.refill(cell, outlet) { break }
  }
}
