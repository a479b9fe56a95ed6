import ./seepage { Seepage }
import ./strata

fn after_seeping(river_level: F64) -> Sand {
  var ground = Sand(strata.lay_down(1)), water = Seepage(), rng = random.new(1)
  ground.burst(:toe)
  water.set_river(river_level)
  water.set_outlet(:toe, 2.0, 0.0)
  for _ in 0..200 {
    water.settle(ground)
    _ = ground.cast_up(:toe)
    carry(edit ground, water.heads)
    if scour(edit ground, water.heads, edit rng) { water.note_changed_paths() }
  }

  ground
}

test "a high river hollows a tunnel backward from the outlet, and its sand comes out there" {
  ground = after_seeping(16.0)
  tip = ground.reach.find_where(steps => steps is not none) else panic("the throat is open")
  tail = ground.reach.find_last_where(steps => steps is not none) else panic("the throat is open")
  expect layout.column_of(tip) < 78 and layout.column_of(tail) < 92
  expect ground.heaps[0] > ground.grains_in_water()
}

test "a low river moves no sand" { expect after_seeping(0.5).lifted == 0 }

const throat = layout.Outlet.toe.throat()

// The head rises by one for each cell of the way from the toe's throat.
fn funnel() -> List<F64> {
  List.filled_by(cell_count, cell => F64((layout.column_of(cell) - 85).abs() + layout.row_of(cell)))
}

fn burst_sand() -> Sand {
  var ground = Sand(List.filled(cell_count, :sand(0.01)))
  ground.burst(:toe)
  ground
}

// Empties `wall` into the open cell `tip`, and sends each grain up the toe. Unlike digging.tests,
// it moves them with `carry`, which is what these tests check.
fn dig(edit ground: Sand, wall: Cell, tip: Cell) {
  heads = funnel()
  for _ in 0..3 {
    expect ground.lift(wall, tip, heads)
    for _ in 0..3 { carry(edit ground, heads) }
    expect ground.cast_up(:toe)
  }
}

// The claims would let every grain stay where it is, so the next tests see that they do move.
test "a full tunnel's grains all move up in one turn" {
  var ground = burst_sand()
  tunnel = [throat, throat - 30, throat - 60, throat - 90]
  for i in 1..4 { dig(edit ground, tunnel[i], tunnel[i - 1]) }
  for cell in tunnel[1..] { expect ground.lift(cell + 1, cell, funnel()) }

  carry(edit ground, funnel())
  expect tunnel.map(cell => ground.carried[cell]?.number) == [9, 10, 11, none]
}

test "at a fork, a grain goes the steeper way" {
  (steeper, gentler) = each((throat + 30, throat + 1), (throat + 1, throat + 30))
  var ground = burst_sand(), heads = funnel()
  for wall in [steeper, gentler] { dig(edit ground, wall, throat) }
  expect ground.lift(throat - 30, throat, heads)

  (heads[steeper], heads[gentler]) = (-2.0, -1.0)
  carry(edit ground, heads)
  expect ground.carried[steeper] is not none
}

test "the water scours walls, floors and roofs alike" {
  hollow = throat + 31
  wall = each(hollow + 30, hollow + 1, hollow - 1, throat - 29)
  var ground = burst_sand(), heads = List.filled(cell_count, 0.0), rng = random.new(1)
  dig(edit ground, throat + 1, throat)
  dig(edit ground, hollow, throat + 1)

  heads[wall] = 1.0
  expect not scour(edit ground, heads, edit rng)
  expect ground.missing[wall] > 0
}
