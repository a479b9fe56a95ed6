import ../orders { Order }
import ../playing { build_ring, build_rings, is_decided, lay_stack, run_for, run_until }
import ../report { Report }

test "left alone, the bank is undermined and the farm is flooded" {
  set_time_limit(120s)
  var valley = Valley(each(1, 2), 1)
  run_until(edit valley, is_decided)
  expect valley.phase == :collapsing(:undermined)
  expect valley.surface.depths[170] == 0.0

  run_for(edit valley, 15)
  expect valley.phase == :lost(:undermined)
  expect valley.surface.depths[170] > 2.0
}

test "rings save the same bank" {
  set_time_limit(120s)
  var valley = Valley(each(1, 2), 1)
  build_rings(edit valley, [6, 5, 4, 2])
  run_until(edit valley, is_decided)
  expect valley.phase == :held and valley.ground.lifted > 0
}

// The last flood is meant to be hard, so this one plan doesn't hold it on every ground.
test "the last flood can be held" {
  set_time_limit(120s)
  var valley = Valley(5, 3)
  build_rings(edit valley, [6, 5, 4, 2])
  lay_stack(edit valley, 17, 2)
  run_until(edit valley, is_decided)
  expect valley.phase == :held
}

test "all night after a fall, the page calls the farm flooded when it is, and not while it's dry" {
  set_time_limit(240s)
  (failure, falls_at) = (each(Failure.undermined, Failure.overtopped), each(10.0, 40.0, 80.0))
  var valley = Valley(1, 1)
  build_ring(edit valley, :stump, each(0, 3, 6))
  while valley.flood.seconds < falls_at { step_above_ground(edit valley) }
  valley.enter(:collapsing(failure))
  while not valley.phase.is_night() { step_above_ground(edit valley) }

  for _ in 0..30 {
    at_house = valley.surface.depths[172]
    if Report(valley).news.starts_with("The farm is flooded.") {
      expect at_house > 0.0
    } else {
      expect at_house < 1.0
    }

    for _ in 0..60 { step_above_ground(edit valley) }
  }
}

test "a tunnel brings the bank down once two cells are left between it and the riverbed" {
  (column, row, falls) = each((21, 2, true), (0, 2, true), (21, 3, false), (22, 0, true))
  var valley = with_tunnel_to(column, row)
  valley.step()
  expect valley.phase == (if falls { :collapsing(:undermined) } else { :flooding })
}

test "a tunnel that comes within 0.40 m of the riverbed's end brings the bank down" {
  set_time_limit(120s)
  var valley = Valley(71, 1)
  build_ring(edit valley, :toe, 2)
  run_until(edit valley, is_decided)
  expect valley.phase == :collapsing(:undermined) and 76.0 < valley.flood.seconds < 77.0
}

test "round the riverbed's end, a tunnel either brings the bank down or is told as over 0.40 m" {
  (along, down, meters) = each(
    (2, 0, none),
    (1, 1, none),
    (0, 2, none),
    (1, 2, some("0.45")),
    (2, 1, some("0.45")),
    (3, 0, some("0.60")),
  )
  var valley = with_tunnel_to(22 + along, down)
  end_flood(edit valley)
  expect Report(valley).news == match meters {
    none => "A tunnel has reached the river. The bank is going!"
    some(gap) =>
      "The bank held. The nearest tunnel stopped {gap} m short of the river. {report.about_fill}"
  }
}

// Tries every line from a corner of a hollow cell to a point on the riverbed, which is 22 cells
// long.
fn meters_from_river(ground: Sand) -> F64 {
  var least = F64.infinity()
  for cell in 0..cell_count {
    if not ground.is_open(cell) { continue }
    for (right, down) in [(0, 0), (0, 1), (1, 0), (1, 1)] {
      (x, y) = (cell / 30 + right, cell % 30 + down)
      for bed in 0..=22 { least = min(least, F64(x - bed).hypot(F64(y)) / 5.0) }
    }
  }

  least
}

fn expect_true_ending(take valley: Valley) {
  meters = meters_from_river(valley.ground)
  end_flood(edit valley)
  expect valley.phase == (if meters <= 0.4 { :collapsing(:undermined) } else { :held })
  if valley.phase is :held {
    expect Report(valley).news
      == "The bank held. The nearest tunnel stopped {meters.to_fixed(2)} m short of the river. {report.about_fill}"
  }
}

test "a flood's ending is true to a tunnel that stops anywhere near the riverbed's end" {
  set_time_limit(120s)
  expect_true_ending(with_tunnel_to(each(19..28), each(0..6)))
}

type Run = Int where 1 <= it <= 28

test "a flood's ending is true to a tunnel of any shape" (legs: [(Run, layout.Row); 3]) {
  set_time_limit(120s)
  var bends = List<(Int, Int)>(), column = 85
  for (run, row) in legs {
    column -= run
    bends.push((column, row))
  }

  expect_true_ending(with_tunnel(bends))
}

// In this game the tunnel stops so near the river that even low water could pull at its tip.
test "once the bank has held, its tunnel doesn't go on to the river in the night" {
  set_time_limit(240s)
  var valley = Valley(24, 1)
  run_until(edit valley, now => now.steps == 1068)
  build_rings(edit valley, [3; 4])
  run_until(edit valley, now => now.steps == 81 * 60)
  for outlet in Outlet.all { Order.clear(outlet).carry_out(edit valley.bags) }
  run_until(edit valley, is_decided)
  at_nightfall = copy valley.ground.missing

  run_for(edit valley, 30)
  expect valley.phase == :held and not valley.is_undermined()
  expect valley.ground.missing == at_nightfall
}
