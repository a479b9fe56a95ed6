import ./strata

fn flooded(ground: Sand) -> Seepage {
  var seepage = Seepage()
  seepage.set_river(16.0)
  seepage.settle(ground)
  seepage
}

fn even_sand() -> Sand { Sand(List.filled(cell_count, :sand(1.0))) }

test "under sealed clay, the head falls evenly away from the river" {
  seepage = flooded(even_sand())
  heads = Outlet.all.map(outlet => seepage.head_under(outlet))
  expect 16.0 > heads[0] > heads[1] > heads[2] > heads[3] > 8.0
  expect ((heads[0] - heads[1]) - (heads[2] - heads[3])).abs() < 0.05
}

test "a pool slows an outlet, and a seal sends its pressure to the next one" {
  var ground = even_sand()
  ground.burst(:toe)
  var seepage = flooded(ground)
  sealed_head = seepage.head_under(:post)

  seepage.set_outlet(:toe, 2.0, 0.0)
  seepage.settle(ground)
  open_flow = seepage.outflow(:toe)
  expect seepage.head_under(:post) < sealed_head / 2.0

  seepage.set_outlet(:toe, 2.0, 6.0)
  seepage.settle(ground)
  expect 0.0 < seepage.outflow(:toe) < open_flow * 0.6
}

// This adds up each cell's flows for itself, so it shares no arithmetic with the solver.
test "as much water leaves each cell as enters it" {
  var ground = Sand(strata.lay_down(each(1, 2, 3)))
  ground.burst(:post)
  var seepage = flooded(ground)
  seepage.set_outlet(:post, 2.0, 1.5)
  seepage.settle(ground)

  for cell in 0..cell_count - rows {
    if layout.row_of(cell) == 0 and layout.column_of(cell) < layout.riverbed_columns { continue }
    others = layout.Side.all.filter_map(side => neighbor(cell, side))
    gained = others.sum(
      other => (seepage.heads[other] - seepage.heads[cell]) * ease_between(ground, cell, other)
    )
    lost = if cell == Outlet.post.throat() { seepage.outflow(:post) } else { 0.0 }
    expect (gained - lost).abs() < 1e-9
  }
}

// This one has its own figures for the ground, and takes in the riverbed and the inland edge too.
test "the flows balance everywhere, for any river and pools" (
  seed: u16,
  river: u8,
  pools: [u8?; 4],
) {
  set_time_limit(120s)
  var ground = Sand(strata.lay_down(seed)), seepage = Seepage()
  seepage.set_river(F64(river) / 10.0)
  for outlet in Outlet.all {
    pool = pools[Int(outlet)] else continue
    ground.burst(outlet)
    seepage.set_outlet(outlet, 1.1, F64(pool) / 10.0)
  }

  seepage.settle(ground)
  for cell, head in seepage.heads {
    (column, row) = (cell / 30, cell % 30)
    var gained = layout.neighbors(cell).sum(
      other => (seepage.heads[other] - head)
        / (half_resistance(ground, cell) + half_resistance(ground, other))
    )
    if row == 0 and column < 22 { gained += F64(river) / 10.0 - head }
    if column == 179 { gained -= head * 0.001 }
    for outlet in Outlet.all {
      if cell == outlet.throat() { gained -= seepage.outflow(outlet) }
    }

    expect gained.abs() < 1e-9
  }
}

fn half_resistance(ground: Sand, cell: Cell) -> F64 {
  if ground.is_open(cell) { return 0.5 / 600.0 }
  if ground.soil[cell] is :clay { 50.0 } else { 0.5 }
}
