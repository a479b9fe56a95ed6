// Makes hollows of chosen shapes, for other modules' tests.
import ./layout { Cell, Outlet, cell_at, cell_count }
import ./sand { Sand }

pub fn with_bursts(outlets: [Outlet]) -> Sand {
  var ground = Sand(List.filled(cell_count, :sand(0.1)))
  for outlet in outlets { ground.burst(outlet) }
  ground
}

fn downhill_from(cell: Cell) -> List<F64> {
  var heads = List.filled(cell_count, 0.0)
  heads[cell] = 1.0
  heads
}

// Pulls a grain from `wall` into the hollow beside it, if the rules allow that.
pub fn loosen(edit ground: Sand, wall: Cell, hollow: Cell) -> Bool {
  ground.lift(wall, hollow, downhill_from(wall))
}

// Sends the grain in a hollow out to a heap, unless another is in its way.
pub fn flush(edit ground: Sand, hollow: Cell) {
  var cell = hollow
  while ground.way_out(cell) is some(next) {
    if not ground.drift(cell, next, downhill_from(cell)) { return }
    cell = next
  }

  for outlet in Outlet.all {
    if outlet.throat() == cell { _ = ground.cast_up(outlet) }
  }
}

// Digs in a straight line, from a hollow's column and row to another's.
pub fn dig(edit ground: Sand, from: (Int, Int), to: (Int, Int)) {
  var at = from
  while at != to {
    hollow = cell_at(at.0, at.1)
    at = (at.0 + (to.0 - at.0).clamp(-1, 1), at.1 + (to.1 - at.1).clamp(-1, 1))
    while not ground.is_open(cell_at(at.0, at.1)) {
      expect loosen(edit ground, cell_at(at.0, at.1), hollow)
      flush(edit ground, hollow)
    }
  }
}
