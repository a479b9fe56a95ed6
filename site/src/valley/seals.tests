import ../playing { build_ring, build_rings, is_decided, lay_stack, run_for, run_until }

test "a cap stops its boil, and the pressure breaks out somewhere new" {
  set_time_limit(120s)
  var open = Valley(1, 1)
  run_for(edit open, 20)
  var capped = copy open
  lay_stack(edit capped, Outlet.toe.slot(), 6)
  before = capped.ground.heaps[0]
  run_for(edit open, 5)
  run_for(edit capped, 5)

  expect capped.ground.heaps[0] == before < open.ground.heaps[0]
  expect Outlet.all.any(outlet => capped.is_running(outlet) and not open.is_running(outlet))
}

test "caps on every outlet can't hold the river" {
  set_time_limit(120s)
  var valley = Valley(1, 1)
  for outlet in Outlet.all { lay_stack(edit valley, outlet.slot(), 6) }
  run_for(edit valley, 25)
  expect valley.bags.torn >= 6 and valley.is_running(:toe)
}

test "a grain stays in its throat while the pool above it drains back into the ground" {
  has_pool = each(false, true)
  var valley = toe_with_a_grain()
  if has_pool { valley.surface.pour(85, 30.0) }
  run_turn(edit valley)
  expect (valley.seepage.outflow(:toe) < 0.0) == has_pool
  expect valley.ground.heaps == [if has_pool { 0 } else { 1 }, 0, 0, 0]
}

test "water that stands on a weak spot holds its clay down" {
  has_pool = each(false, true)
  var valley = Valley(1, 1)
  valley.river_level = 10.0
  if has_pool { valley.surface.pour(85, 8.0) }

  // Only the ground takes its turns, so the pool stays where it is.
  for _ in 0..59 { valley.take_turn() }
  expect not valley.ground.has_burst(:toe)
  for _ in 0..2 { valley.take_turn() }
  expect valley.ground.has_burst(:toe) == not has_pool
}

test "a taller cap holds a higher river, and one that's blown off loses all of its bags" {
  (bags_on_top, torn) = each((2, 2), (6, 0))
  var valley = Valley(1, 1)
  valley.river_level = 9.0
  for outlet in Outlet.all {
    lay_stack(edit valley, outlet.slot(), if outlet is :toe { bags_on_top } else { 6 })
  }

  for _ in 0..61 { valley.take_turn() }
  expect valley.bags.torn == torn and valley.is_running(:toe) == (torn > 0)
}

test "a cap on a boil that has already burst can be blown off too" {
  var valley = toe_with_a_grain()
  for outlet in Outlet.all { valley.bags.lay(outlet.slot()) }
  run_for(edit valley, 2)
  expect valley.bags.torn == 0 and valley.ground.heaps[0] == 0

  run_for(edit valley, 2)
  expect valley.is_running(:toe) and valley.ground.heaps[0] > 0
}

test "a cap that's holding under a pool isn't blown off for being made taller" {
  set_time_limit(120s)
  var valley = Valley(1, 1)
  build_rings(edit valley, [4, 4, 3, 2])
  run_for(edit valley, 35)
  for _ in 0..4 {
    valley.bags.lay(Outlet.toe.slot())
    run_for(edit valley, 6)
    expect valley.bags.torn == 0
  }
}

// Ground 1 after 30 seconds, with walls right beside the toe, and the next two weak spots capped.
fn toe_between_walls(height: Int) -> Valley {
  var valley = Valley(1, 1)
  for slot in [27, 29] { lay_stack(edit valley, slot, height) }
  for outlet in [Outlet.post, :molehill] { lay_stack(edit valley, outlet.slot(), 6) }
  run_for(edit valley, 30)
  valley
}

test "a cap of any height holds in a tight ring where one bag does" {
  set_time_limit(240s)
  var valley = toe_between_walls(each(3, 4))
  lay_stack(edit valley, Outlet.toe.slot(), each(1..=6))
  run_until(edit valley, is_decided)
  expect valley.bags.torn == 0 and valley.phase == :held
}

test "without that ring, a cap of one or two bags is blown off" {
  set_time_limit(120s)
  height = each(1, 2)
  var valley = toe_between_walls(0)
  lay_stack(edit valley, Outlet.toe.slot(), height)
  run_for(edit valley, 6)
  expect valley.bags.torn == height and valley.is_running(:toe)
}

test "each bag on a cap lets it bear more, whatever the pool that it stands in" {
  set_time_limit(120s)
  (outlet, courses, share_full) = (each(Outlet.toe, Outlet.stump), each(0..7), each(0.4, 1.0))
  var valley = Valley(1, 1)
  build_ring(edit valley, outlet, courses)
  for column in outlet.column - 4..=outlet.column + 4 {
    valley.surface.pour(column, F64(courses) * 1.75 * share_full)
  }

  for _ in 0..6 {
    before = to_spare(valley, outlet)
    valley.bags.lay(outlet.slot())
    for _ in 0..300 { step_above_ground(edit valley) }
    expect to_spare(valley, outlet) > before
  }
}

// A pool is either left by the outlet's own boil, or fed by another boil on one side.
type Water = left_behind(depth: bags.Stack) | fed_from_bank | fed_from_farm

fn let_water_run(edit valley: Valley, outlet: Outlet, water: Water, seconds: Int) {
  for _ in 0..seconds * 60 {
    match water {
      :left_behind(_) => {}
      :fed_from_bank => valley.surface.pour(outlet.column - 7, 0.3)
      :fed_from_farm => valley.surface.pour(outlet.column + 7, 0.3)
    }

    step_above_ground(edit valley)
  }
}

fn to_spare(valley: Valley, outlet: Outlet) -> F64 {
  valley.seal_strength(outlet) - valley.uplift(outlet)
}

// `walls` has the stacks from two places before the outlet to three after it, leaving out the cap.
// A wide pool drains by itself, so each cap is compared with a twin that didn't get the last bag.
fn expect_each_bag_helps(outlet: Outlet, walls: [bags.Stack; 5], water: Water) {
  var valley = Valley(1, 1)
  for at, offset in [-2, -1, 1, 2, 3] { lay_stack(edit valley, outlet.slot() + offset, walls[at]) }
  if water is :left_behind(depth) {
    for _ in 0..120 {
      valley.surface.pour(outlet.column, F64(depth) * 1.75 * 9.0 / 120.0)
      step_above_ground(edit valley)
    }
  }

  let_water_run(edit valley, outlet, water, 10)
  for _ in 0..6 {
    var twin = copy valley
    valley.bags.lay(outlet.slot())
    for _ in 0..5 {
      expect to_spare(valley, outlet) >= to_spare(twin, outlet)
      let_water_run(edit valley, outlet, water, 1)
      let_water_run(edit twin, outlet, water, 1)
    }
  }
}

test "no bag weakens a cap, in a ring that's tight, wide, lopsided, stepped or missing" {
  set_time_limit(240s)
  walls: [bags.Stack; 5] = each(
    [0, 3, 3, 0, 0],
    [0, 6, 6, 0, 0],
    [4, 0, 0, 0, 4],
    [0, 5, 2, 0, 0],
    [0, 4, 0, 4, 0],
    [0, 4, 2, 4, 0],
    [5, 1, 3, 5, 0],
    [0, 0, 1, 0, 3],
    [0, 0, 0, 0, 0],
  )
  water = each(Water.left_behind(1), :left_behind(6), :fed_from_bank, :fed_from_farm)
  expect_each_bag_helps(:toe, walls, water)
}

test "no bag weakens a cap, whatever is round it" (
  outlet: Outlet,
  walls: [bags.Stack; 5],
  water: Water,
) {
  set_time_limit(240s)
  expect_each_bag_helps(outlet, walls, water)
}

test "each weak spot's strength differs from one ground to the next" {
  (first, second) = (Valley(1, 1).boils, Valley(2, 1).boils)
  for at in 0..4 { expect first[at].strength != second[at].strength }
}
