// How water seeps through the ground, by Darcy's law. Between two cells it flows in proportion to
// the drop in head, and as much leaves each cell as enters it.
import ./layout { Cell, Outlet, cell_at, cell_count, columns, neighbor, outlet_count, rows }
import ./network { Network, Solver }
import ./sand { Sand }

// How easily water passes through each of these, compared with sand.
const tunnel_ease = 600.0
const clay_ease = 0.01
const riverbed_ease = 1.0
const inland_ease = 0.001

// How an outlet's throat is joined to the water that stands on top of it.
data Vent { ease: F64 = 0.0, pool_level: F64 = 0.0 }

// The solver is kept until the water's paths change.
pub type Seepage {
  pub readonly heads: List<F64>,
  river_level: F64 = 0.0,
  vents: List<Vent>,
  solver: Solver? = none,
}
  claim @heads.size == cell_count and @vents.size == outlet_count

pub fn Seepage.new() -> Seepage {
  Seepage { heads: List.filled(cell_count, 0.0), vents: List.filled(outlet_count, Vent {}) }
}

pub fn Seepage.set_river(edit self, level: F64) { @river_level = level }

// An ease of zero seals the outlet.
pub fn Seepage.set_outlet(edit self, outlet: Outlet, ease: F64, pool_level: F64) {
  if ease != @vents[Int(outlet)].ease { @solver = none }
  @vents[Int(outlet)] = Vent { ease, pool_level }
}

pub spec fn Seepage.has_vent(self, outlet: Outlet, ease: F64, pool_level: F64) -> Bool {
  identical(@vents[Int(outlet)], Vent { ease, pool_level })
}

pub spec fn Seepage.flows_as(self, other: Seepage) -> Bool {
  identical(@heads, other.heads) and identical(@vents, other.vents)
}

// Call this whenever a cell opens or is filled.
pub fn Seepage.note_changed_paths(edit self) { @solver = none }

pub fn Seepage.head_under(self, outlet: Outlet) -> F64 { @heads[outlet.throat()] }

// This is negative while a pool drains back into the ground.
pub fn Seepage.outflow(self, outlet: Outlet) -> F64 {
  vent = @vents[Int(outlet)]
  vent.ease * (@head_under(outlet) - vent.pool_level)
}

// Works out the heads for the levels that were last set.
pub fn Seepage.settle(edit self, ground: Sand) {
  claim identical(@vents, old @vents)

  if @solver is none { @solver = @network(ground).solver() }
  if @solver is some(solver) { @heads = solver.heads_for(@inflows()) }
}

fn Seepage.network(self, ground: Sand) -> Network {
  var pipes = Network()
  for cell in 0..cell_count {
    for side in [layout.Side.right, :below] {
      other = neighbor(cell, side) else continue
      pipes.join(cell, other, ease_between(ground, cell, other))
    }
  }

  for column in 0..layout.riverbed_columns {
    pipes.join_to_outside(cell_at(column, 0), riverbed_ease)
  }

  for row in 0..rows {
    pipes.join_to_outside(cell_at(columns - 1, row), inland_ease)
  }

  for outlet in Outlet.all {
    pipes.join_to_outside(outlet.throat(), @vents[Int(outlet)].ease)
  }

  pipes
}

fn Seepage.inflows(self) -> List<F64> {
  var inflows = List.filled(cell_count, 0.0)
  for column in 0..layout.riverbed_columns {
    inflows[cell_at(column, 0)] = riverbed_ease * @river_level
  }

  for outlet in Outlet.all {
    vent = @vents[Int(outlet)]
    inflows[outlet.throat()] = vent.ease * vent.pool_level
  }

  inflows
}

// Water crosses half of each cell in turn, so the tighter one counts for more.
fn ease_between(ground: Sand, a: Cell, b: Cell) -> F64 {
  2.0 / (1.0 / ease_of(ground, a) + 1.0 / ease_of(ground, b))
}

fn ease_of(ground: Sand, cell: Cell) -> F64 {
  if ground.is_open(cell) { return tunnel_ease }
  if ground.soil[cell] is :clay { clay_ease } else { 1.0 }
}
