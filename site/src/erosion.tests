import ./seepage { Seepage }
import ./strata

fn after_seeping(river_level: F64) -> Sand {
  var ground = Sand(strata.lay_down(1)), water = Seepage(), rng = random.new(1)
  ground.burst(:toe)
  water.set_river(river_level)
  water.set_outlet(:toe, 2.0, 0.0)
  for _ in 0..200 {
    water.settle(ground)
    _ = ground.cast_up(:toe)
    carry(edit ground, water.heads)
    if scour(edit ground, water.heads, edit rng) { water.note_new_tunnel() }
  }

  ground
}

test "a high river hollows a tunnel backward from the outlet, and its sand comes out there" {
  ground = after_seeping(16.0)
  tip = ground.reach.find_where(steps => steps is not none) else panic("the throat is open")
  tail = ground.reach.find_last_where(steps => steps is not none) else panic("the throat is open")
  expect layout.column_of(tip) < 78 and layout.column_of(tail) < 92
  expect ground.heaps[0] > ground.grains_in_water()
}

test "a low river moves no sand" { expect after_seeping(0.5).lifted == 0 }
