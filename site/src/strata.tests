test "there's always sand under the riverbed and round each outlet" (seed: u16) {
  soil = lay_down(seed)
  for column in 0..layout.riverbed_columns { expect soil[layout.cell_at(column, 0)] is :sand(_) }
  for outlet in layout.Outlet.all {
    for offset in [-layout.rows, 0, 1, layout.rows] {
      expect soil[outlet.throat() + offset] is :sand(_)
    }
  }
}

test "each seed gives its own ground" {
  expect lay_down(1) == lay_down(1) and lay_down(1) != lay_down(2)
}
