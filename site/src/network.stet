// Solves for the heads in a network of pipes, where each node is only joined to nodes whose numbers
// are near its own. That makes its equations a narrow band, which Gaussian elimination solves
// exactly. Nudging each head toward its neighbors' would take thousands of sweeps.
import ./layout { Cell, cell_count }

const span = layout.rows
const width = span + 1

// The equations are symmetric, so each node keeps its own term and those of the `span` nodes after
// it.
pub type Network { terms: List<F64> }

// A network after elimination, which is the slow part. It can be solved again for any inflows.
pub type Solver { terms: List<F64> }

pub fn Network.new() -> Network { Network { terms: List.filled(cell_count * width, 0.0) } }

pub fn Network.join(edit self, node: Cell, later: Cell, ease: F64) {
  require node < later <= node + span

  @terms[node * width] += ease
  @terms[later * width] += ease
  @terms[node * width + later - node] -= ease
}

// Joins a node to water outside the network. That water's head times `ease` is the node's inflow.
pub fn Network.join_to_outside(edit self, node: Cell, ease: F64) { @terms[node * width] += ease }

pub fn Network.solver(take self) -> Solver {
  var terms = take @terms
  for node in 0..cell_count {
    own = node * width
    for gap in 1..=gaps_after(node) {
      share = terms[own + gap] / terms[own]
      later = own + gap * width
      for k in 0..width - gap { terms[later + k] -= share * terms[own + gap + k] }
    }
  }

  Solver { terms }
}

pub fn Solver.heads_for(self, take inflows: List<F64>) -> List<F64> {
  var heads = inflows
  for node in 0..cell_count {
    share = heads[node] / @terms[node * width]
    for gap in 1..=gaps_after(node) { heads[node + gap] -= share * @terms[node * width + gap] }
  }

  for node in reverse 0..cell_count {
    var rest = heads[node]
    for gap in 1..=gaps_after(node) { rest -= @terms[node * width + gap] * heads[node + gap] }
    heads[node] = rest / @terms[node * width]
  }

  heads
}

fn gaps_after(node: Cell) -> Int { min(span, cell_count - 1 - node) }
