import ./strata

fn flooded(ground: Sand) -> Seepage {
  var seepage = Seepage()
  seepage.set_river(16.0)
  seepage.settle(ground)
  seepage
}

fn even_sand() -> Sand { Sand(List.filled(cell_count, :sand(1.0))) }

test "under sealed clay, the head falls evenly away from the river" {
  seepage = flooded(even_sand())
  heads = Outlet.all.map(outlet => seepage.head_under(outlet))
  expect 16.0 > heads[0] > heads[1] > heads[2] > heads[3] > 8.0
  expect ((heads[0] - heads[1]) - (heads[2] - heads[3])).abs() < 0.05
}

test "a pool slows an outlet, and a seal sends its pressure to the next one" {
  var ground = even_sand()
  ground.burst(:toe)
  var seepage = flooded(ground)
  sealed_head = seepage.head_under(:post)

  seepage.set_outlet(:toe, 2.0, 0.0)
  seepage.settle(ground)
  open_flow = seepage.outflow(:toe)
  expect seepage.head_under(:post) < sealed_head / 2.0

  seepage.set_outlet(:toe, 2.0, 6.0)
  seepage.settle(ground)
  expect 0.0 < seepage.outflow(:toe) < open_flow * 0.6
}

// This adds up each cell's flows for itself, so it shares no arithmetic with the solver.
test "as much water leaves each cell as enters it" {
  var ground = Sand(strata.lay_down(each(1, 2, 3)))
  ground.burst(:post)
  var seepage = flooded(ground)
  seepage.set_outlet(:post, 2.0, 1.5)
  seepage.settle(ground)

  for cell in 0..cell_count - rows {
    if layout.row_of(cell) == 0 and layout.column_of(cell) < layout.riverbed_columns { continue }
    others = layout.Side.all.filter_map(side => neighbor(cell, side))
    gained = others.sum(
      other => (seepage.heads[other] - seepage.heads[cell]) * ease_between(ground, cell, other)
    )
    lost = if cell == Outlet.post.throat() { seepage.outflow(:post) } else { 0.0 }
    expect (gained - lost).abs() < 1e-9
  }
}
