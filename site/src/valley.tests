import ./digging { dig, with_bursts }
import ./orders { Order }
import ./playing { build_ring, run_for, run_until }

// The tests of the parts in valley/ use these helpers too.

fn run_turn(edit valley: Valley) {
  for _ in 0..steps_per_turn { valley.step() }
}

// The ground only takes its turn when `steps` reaches a multiple of `steps_per_turn`, and setting
// it to zero keeps it from ever getting there. So these steps are quick, and nothing bursts or
// wears away.
fn step_above_ground(edit valley: Valley) {
  valley.steps = 0
  valley.step()
}

// The flood ends in this step, before the ground can take a turn.
fn end_flood(edit valley: Valley) {
  valley.flood.seconds = 82.0
  step_above_ground(edit valley)
}

// Takes a turn, and compares its heads with those of a seepage that has no solver left from before.
fn run_checked_turn(edit valley: Valley) {
  run_until(edit valley, now => (now.steps + 1) % steps_per_turn == 0)
  before = copy valley
  valley.step()

  var fresh = Seepage()
  fresh.set_river(valley.river_level)
  for outlet in Outlet.all {
    if before.ground.has_burst(outlet) and before.bags.cap(outlet) == 0 {
      fresh.set_outlet(outlet, 1.1, before.surface.depths[outlet.column])
    }
  }

  fresh.settle(before.ground)
  expect valley.seepage.heads == fresh.heads
}

// A flood at its crest, where the toe has burst, with a grain waiting in its throat.
fn toe_with_a_grain() -> Valley {
  var valley = Valley(1, 1), heads = List.filled(cell_count, 0.0)
  valley.flood.seconds = 30.0
  valley.ground.burst(:toe)
  heads[Outlet.toe.throat() + 1] = 1.0
  expect valley.ground.lift(Outlet.toe.throat() + 1, Outlet.toe.throat(), heads)
  valley
}

// Digs from the toe toward the river as far as each bend's column, and then up or down to its row.
fn with_tunnel(bends: [(Int, Int)]) -> Valley {
  var ground = with_bursts([:toe]), tip = (85, 0)
  for bend in bends {
    corner = (bend.0, tip.1)
    dig(edit ground, tip, corner)
    dig(edit ground, corner, bend)
    tip = bend
  }

  Valley { ..Valley(1, 1), ground }
}

// Digs down from the toe, under the bank's keel to `column`, and then up to `row`.
fn with_tunnel_to(column: Int, row: Int) -> Valley { with_tunnel([(85, 6), (column, row)]) }

fn is_pulled(valley: Valley, cell: layout.Cell) -> Bool {
  :sand(grip) = valley.ground.soil[cell] else return false
  heads = valley.seepage.heads
  layout.neighbors(cell)
    .any(next => valley.ground.is_open(next) and heads[cell] - heads[next] >= grip)
}

test "a ring raises a pool, which slows both the water and the sand" {
  set_time_limit(120s)
  var open = Valley(1, 1)
  run_for(edit open, 15)
  var ringed = copy open
  build_ring(edit ringed, :toe, 4)
  run_for(edit open, 20)
  run_for(edit ringed, 20)

  // The pool stops short of its brim at 7.0, since the pressure finds other outlets.
  expect ringed.surface.depths[85] > 5.0 and open.surface.depths[85] < 2.0
  expect ringed.seepage.outflow(:toe) < open.seepage.outflow(:toe) / 2.0
  expect ringed.boils[0].grain_rate < open.boils[0].grain_rate / 2.0
}

// Sand's proofs take the heads on trust, so this checks that it's given the real ones.
test "every grain that leaves was pulled by the seepage into an open cell" {
  set_time_limit(120s)
  var valley = Valley(3, 1)
  run_for(edit valley, 15)
  for _ in 0..200 {
    before = copy valley.ground.missing
    run_turn(edit valley)
    for cell in 0..layout.cell_count {
      if valley.ground.missing[cell] != before[cell] { expect is_pulled(valley, cell) }
    }
  }

  expect valley.ground.lifted > 50
}

test "the heads keep up with each burst, cap, pool and new stretch of tunnel" {
  set_time_limit(120s)
  var valley = Valley(1, 1)
  valley.flood.seconds = 15.0
  while not valley.ground.has_burst(:toe) { run_checked_turn(edit valley) }

  // Capping them at once leaves the open throats as the only change.
  for outlet in Outlet.all { valley.bags.lay(outlet.slot()) }
  for order in [Order.ring(:post), :take_back(28), :take_back(34), :lay(28)] {
    order.carry_out(edit valley.bags)
    for _ in 0..15 { run_checked_turn(edit valley) }
  }

  expect valley.ground.reach.count(steps => steps is not none) > 6
}

test "a pool gains two and a half times what its boil brings up" {
  var valley = toe_with_a_grain()
  build_ring(edit valley, :toe, 6)
  var risen = 0.0
  for _ in 0..120 {
    valley.step()
    risen += valley.seepage.outflow(:toe) / 60.0
  }

  expect risen > 1.0
  expect (valley.surface.depths[layout.bank_toe..].sum() - risen * 2.5).abs() < 1e-9
}

test "a pool that's higher than the river drains back into the ground" {
  var valley = Valley(1, 1)
  valley.ground.burst(:toe)
  build_ring(edit valley, :toe, 6)
  for column in 81..90 { valley.surface.pour(column, 8.0) }
  run_for(edit valley, 2)
  expect valley.surface.depths[81..90].all(depth => depth < 7.9)
}

test "the field drains, unless the farm is lost" {
  (phase, drains) =
    each((Phase.flooding, true), (Phase.held, true), (Phase.lost(:undermined), false))
  var valley = Valley(1, 1)
  valley.phase = phase
  valley.surface.pour(170, 1.0)
  run_for(edit valley, 2)
  expect (valley.surface.depths[layout.yard_start..].sum() == 0.0) == drains
}
