import ./bags { Stack }
import ./orders { Order }
import ./report { Report }

fn run_for(edit valley: Valley, seconds: Int) {
  for _ in 0..seconds * 60 { valley.step() }
}

fn run_flood(edit valley: Valley) {
  while valley.phase is :flooding { valley.step() }
}

// The nearer an outlet is to the bank, the higher its ring.
fn build_rings(edit valley: Valley) {
  for index, courses in [6, 5, 4, 2] {
    for _ in 0..courses { valley.bags.raise_ring(Outlet.all[index]) }
  }
}

test "left alone, the bank is undermined and the farm is flooded" {
  set_time_limit(120s)
  var valley = Valley(each(1, 2), 1)
  run_flood(edit valley)
  expect valley.phase == :collapsing(:undermined)
  expect valley.surface.depths[170] == 0.0

  run_for(edit valley, 15)
  expect valley.phase == :lost(:undermined)
  expect valley.surface.depths[170] > 2.0
}

test "rings save the same bank" {
  set_time_limit(120s)
  var valley = Valley(each(1, 2), 1)
  build_rings(edit valley)
  run_flood(edit valley)
  expect valley.phase == :held and valley.ground.lifted > 0
}

test "a ring raises a pool, which slows both the water and the sand" {
  set_time_limit(120s)
  var open = Valley(1, 1)
  run_for(edit open, 15)
  var ringed = copy open
  for _ in 0..4 { ringed.bags.raise_ring(:toe) }
  run_for(edit open, 20)
  run_for(edit ringed, 20)

  // The pool stops short of its brim at 7.0, since the pressure finds other outlets.
  expect ringed.surface.depths[85] > 5.0 and open.surface.depths[85] < 2.0
  expect ringed.seepage.outflow(:toe) < open.seepage.outflow(:toe) / 2.0
  expect ringed.boils[0].grain_rate < open.boils[0].grain_rate / 2.0
}

// The last flood is meant to be hard, so this one plan doesn't hold it on every ground.
test "the last flood can be held" {
  set_time_limit(120s)
  var valley = Valley(5, 3)
  build_rings(edit valley)
  for _ in 0..2 { valley.bags.lay(17) }
  run_flood(edit valley)
  expect valley.phase == :held
}

// Sand's proofs take the heads on trust, so this checks that it's given the real ones.
test "every grain that leaves was pulled by the seepage into an open cell" {
  set_time_limit(120s)
  var valley = Valley(3, 1)
  run_for(edit valley, 15)
  for _ in 0..200 {
    before = copy valley.ground.missing
    for _ in 0..steps_per_turn { valley.step() }
    for cell in 0..layout.cell_count {
      if valley.ground.missing[cell] != before[cell] { expect is_pulled(valley, cell) }
    }
  }

  expect valley.ground.lifted > 50
}

fn is_pulled(valley: Valley, cell: layout.Cell) -> Bool {
  :sand(grip) = valley.ground.soil[cell] else return false
  heads = valley.seepage.heads
  layout.neighbors(cell)
    .any(next => valley.ground.is_open(next) and heads[cell] - heads[next] >= grip)
}

// A flood at its crest, where the toe has burst, with a grain waiting in its throat.
fn toe_with_a_grain() -> Valley {
  var valley = Valley(1, 1), heads = List.filled(cell_count, 0.0)
  valley.flood.seconds = 30.0
  valley.ground.burst(:toe)
  heads[Outlet.toe.throat() + 1] = 1.0
  expect valley.ground.lift(Outlet.toe.throat() + 1, Outlet.toe.throat(), heads)
  valley
}

fn run_turn(edit valley: Valley) {
  for _ in 0..steps_per_turn { valley.step() }
}

fn lay_stack(edit valley: Valley, slot: layout.Slot, height: Int) {
  for _ in 0..height { valley.bags.lay(slot) }
}

// The ground takes no turn in these steps, so they're quick, and nothing bursts or wears away.
fn step_above_ground(edit valley: Valley) {
  valley.steps = 0
  valley.step()
}

test "all night after a fall, the page calls the farm flooded when it is, and not while it's dry" {
  set_time_limit(240s)
  (failure, falls_at) = (each(Failure.undermined, Failure.overtopped), each(10.0, 40.0, 80.0))
  var valley = Valley(1, 1)
  for _ in 0..each(0, 3, 6) { valley.bags.raise_ring(:stump) }
  while valley.flood.seconds < falls_at { step_above_ground(edit valley) }
  valley.enter(:collapsing(failure))
  while not valley.phase.is_night() { step_above_ground(edit valley) }

  for _ in 0..30 {
    at_house = valley.surface.depths[172]
    if Report(valley).news.starts_with("The farm is flooded.") {
      expect at_house > 0.0
    } else {
      expect at_house < 1.0
    }

    for _ in 0..60 { step_above_ground(edit valley) }
  }
}

// Digs down from the toe, under the bank's keel to `column`, and then up to `row`.
fn with_tunnel_to(column: Int, row: Int) -> Valley { with_tunnel([(85, 6), (column, row)]) }

// Digs from the toe toward the river as far as each bend's column, and then up or down to its row.
fn with_tunnel(bends: [(Int, Int)]) -> Valley {
  var path = List<layout.Cell>(), column = 85, row = 0
  path.push(Outlet.toe.throat())
  for bend in bends {
    while (column, row) != bend {
      if column > bend.0 {
        column -= 1
      } else {
        row += if row < bend.1 { 1 } else { -1 }
      }

      path.push(cell_at(column, row))
    }
  }

  var ground = Sand(List.filled(cell_count, :sand(0.1))), heads = List.filled(cell_count, 0.0)
  for i, cell in path { heads[cell] = F64(i) }
  ground.burst(:toe)
  for tip in 1..path.size {
    for _ in 0..3 {
      expect ground.lift(path[tip], path[tip - 1], heads)
      for i in reverse 1..tip { expect ground.drift(path[i], path[i - 1], heads) }
      expect ground.cast_up(:toe)
    }
  }

  Valley { ..Valley(1, 1), ground }
}

test "a tunnel brings the bank down once two cells are left between it and the riverbed" {
  (column, row, falls) = each((21, 2, true), (0, 2, true), (21, 3, false), (22, 0, true))
  var valley = with_tunnel_to(column, row)
  valley.step()
  expect valley.phase == (if falls { :collapsing(:undermined) } else { :flooding })
}

test "a tunnel that comes within 0.40 m of the riverbed's end brings the bank down" {
  set_time_limit(120s)
  var valley = Valley(71, 1)
  for _ in 0..2 { valley.bags.raise_ring(:toe) }
  run_flood(edit valley)
  expect valley.phase == :collapsing(:undermined) and 76.0 < valley.flood.seconds < 77.0
}

// Tries every line from a corner of a hollow cell to a point on the riverbed, which is 22 cells
// long.
fn meters_from_river(ground: Sand) -> F64 {
  var least = F64.infinity()
  for cell in 0..cell_count {
    if not ground.is_open(cell) { continue }
    for (right, down) in [(0, 0), (0, 1), (1, 0), (1, 1)] {
      (x, y) = (cell / 30 + right, cell % 30 + down)
      for bed in 0..=22 { least = min(least, F64(x - bed).hypot(F64(y)) / 5.0) }
    }
  }

  least
}

// The flood ends in this step, before the ground can take a turn.
fn end_flood(edit valley: Valley) {
  valley.flood.seconds = 82.0
  step_above_ground(edit valley)
}

test "round the riverbed's end, a tunnel either brings the bank down or is told as over 0.40 m" {
  (along, down, meters) = each(
    (2, 0, none),
    (1, 1, none),
    (0, 2, none),
    (1, 2, some("0.45")),
    (2, 1, some("0.45")),
    (3, 0, some("0.60")),
  )
  var valley = with_tunnel_to(22 + along, down)
  end_flood(edit valley)
  expect Report(valley).news == match meters {
    none => "A tunnel has reached the river. The bank is going!"
    some(gap) =>
      "The bank held. The nearest tunnel stopped {gap} m short of the river. {report.about_fill}"
  }
}

fn expect_true_ending(take valley: Valley) {
  meters = meters_from_river(valley.ground)
  end_flood(edit valley)
  expect valley.phase == (if meters <= 0.4 { :collapsing(:undermined) } else { :held })
  if valley.phase is :held {
    expect Report(valley).news
      == "The bank held. The nearest tunnel stopped {meters.to_fixed(2)} m short of the river. {report.about_fill}"
  }
}

test "a flood's ending is true to a tunnel that stops anywhere near the riverbed's end" {
  set_time_limit(120s)
  expect_true_ending(with_tunnel_to(each(19..28), each(0..6)))
}

type Run = Int where 1 <= it <= 28

test "a flood's ending is true to a tunnel of any shape" (legs: [(Run, layout.Row); 3]) {
  set_time_limit(120s)
  var bends = List<(Int, Int)>(), column = 85
  for (run, row) in legs {
    column -= run
    bends.push((column, row))
  }

  expect_true_ending(with_tunnel(bends))
}

// In this game the tunnel stops so near the river that even low water could pull at its tip.
test "once the bank has held, its tunnel doesn't go on to the river in the night" {
  set_time_limit(240s)
  var valley = Valley(24, 1)
  while valley.steps < 1068 { valley.step() }
  for outlet in Outlet.all {
    for _ in 0..3 { valley.bags.raise_ring(outlet) }
  }

  while valley.steps < 81 * 60 { valley.step() }
  for outlet in Outlet.all { Order.clear(outlet).carry_out(edit valley.bags) }
  run_flood(edit valley)
  at_nightfall = copy valley.ground.missing

  run_for(edit valley, 30)
  expect valley.phase == :held and not valley.is_undermined()
  expect valley.ground.missing == at_nightfall
}

// Takes a turn, and compares its heads with those of a seepage that has no solver left from before.
fn run_checked_turn(edit valley: Valley) {
  for _ in 1..steps_per_turn { valley.step() }
  before = copy valley
  valley.step()

  var fresh = Seepage()
  fresh.set_river(valley.river_level)
  for outlet in Outlet.all {
    if before.ground.has_burst(outlet) and before.bags.cap(outlet) == 0 {
      fresh.set_outlet(outlet, 1.1, before.surface.depths[outlet.column])
    }
  }

  fresh.settle(before.ground)
  expect valley.seepage.heads == fresh.heads
}

test "the heads keep up with each burst, cap, pool and new stretch of tunnel" {
  set_time_limit(120s)
  var valley = Valley(1, 1)
  valley.flood.seconds = 15.0
  while not valley.ground.has_burst(:toe) { run_checked_turn(edit valley) }

  // Capping them at once leaves the open throats as the only change.
  for outlet in Outlet.all { valley.bags.lay(outlet.slot()) }
  for order in [Order.ring(:post), :take_back(28), :take_back(34), :lay(28)] {
    order.carry_out(edit valley.bags)
    for _ in 0..15 { run_checked_turn(edit valley) }
  }

  expect valley.ground.reach.count(steps => steps is not none) > 6
}

test "a pool gains two and a half times what its boil brings up" {
  var valley = toe_with_a_grain()
  for _ in 0..6 { valley.bags.raise_ring(:toe) }
  var risen = 0.0
  for _ in 0..120 {
    valley.step()
    risen += valley.seepage.outflow(:toe) / 60.0
  }

  expect risen > 1.0
  expect (valley.surface.depths[layout.bank_toe..].sum() - risen * 2.5).abs() < 1e-9
}

test "a pool that's higher than the river drains back into the ground" {
  var valley = Valley(1, 1)
  valley.ground.burst(:toe)
  for _ in 0..6 { valley.bags.raise_ring(:toe) }
  for column in 81..90 { valley.surface.pour(column, 8.0) }
  run_for(edit valley, 2)
  expect valley.surface.depths[81..90].all(depth => depth < 7.9)
}

test "the field drains, unless the farm is lost" {
  (phase, drains) =
    each((Phase.flooding, true), (Phase.held, true), (Phase.lost(:undermined), false))
  var valley = Valley(1, 1)
  valley.phase = phase
  valley.surface.pour(170, 1.0)
  run_for(edit valley, 2)
  expect (valley.surface.depths[layout.yard_start..].sum() == 0.0) == drains
}

test "the next flood finds the ground and the bags as they were, and the water and strain gone" {
  set_time_limit(120s)
  var valley = Valley(1, 2)
  build_rings(edit valley)
  valley.bags.lay(Outlet.stump.slot())
  while not valley.is_spilling() { valley.step() }
  _ = valley.boils[3].bear(9.0, 1.0, 2.0)
  end_flood(edit valley)
  expect valley.phase == :held
  expect valley.crest_wear.spilled > 0.0 and valley.crest_wear.spill_seconds > 0.0
  expect valley.surface.depths[85] > 1.0 and valley.strain(:stump) > 0.5
  expect valley.ground.grains_in_water() > 0 and valley.ground.heaps[0] > 0

  var morning = copy valley
  morning.begin_next_flood()
  expect morning.ground == valley.ground and morning.bags == valley.bags
  expect morning.flood == Flood { number: 3 } and morning.river_level == 1.0
  expect morning.surface.depths[layout.crest_start..].all(depth => depth == 0.0)
  expect (morning.crest_wear.spilled, morning.crest_wear.spill_seconds) == (0.0, 0.0)
  expect Report(morning).boils.all(card => card.condition is :quiet | :capped)
}

test "the heads keep up with a Fill, which a cap doesn't stop" {
  var valley = with_tunnel_to(40, 6)
  valley.ground.burst(:stump)
  valley.bags.lay(Outlet.toe.slot())
  end_flood(edit valley)
  valley.steps = 0
  run_checked_turn(edit valley)
  expect valley.fill(:toe) and valley.bags.cap(:toe) == 1
  run_checked_turn(edit valley)
}
