const throat = Outlet.toe.throat()

fn even_sand() -> Sand { Sand(List.filled(cell_count, :sand(0.5))) }

// The head falls by `drop` from each column to the next.
fn slope(drop: F64) -> List<F64> {
  List.filled_by(cell_count, cell => F64(layout.columns - cell % layout.columns) * drop)
}

test "the strongest flow lifts nothing until there's an opening" {
  var sand = even_sand()
  expect not sand.lift(throat - 1, throat, slope(99.0))
  sand.burst(:toe)
  expect not sand.lift(throat - 2, throat, slope(99.0))
  expect sand.lift(throat - 1, throat, slope(99.0))
}

test "a grain holds against a weak flow, a backward one, or one that isn't a number" {
  var sand = even_sand()
  sand.burst(:toe)
  expect not sand.lift(throat - 1, throat, slope(each(0.0, 0.49, -9.0, (-1.0).sqrt())))
  expect sand.lift(throat - 1, throat, slope(0.5))
}

test "a second grain waits until the first has left" {
  var sand = even_sand()
  sand.burst(:toe)
  expect sand.lift(throat - 1, throat, slope(1.0))
  expect not sand.lift(throat - 1, throat, slope(1.0))
  expect sand.cast_up(:toe)
  expect sand.lift(throat - 1, throat, slope(1.0))
  expect (sand.lifted, sand.grains_in_water()) == (2, 1)
  expect sand.heaps == [1, 0, 0, 0]
}

test "an emptied cell becomes tunnel, and grains from behind it pass through" {
  var sand = even_sand()
  sand.burst(:toe)
  for _ in 0..grains_per_cell {
    expect not sand.is_open(throat - 1)
    expect sand.lift(throat - 1, throat, slope(1.0)) and sand.cast_up(:toe)
  }

  expect sand.reach[throat - 1] == 1
  expect sand.lift(throat - 2, throat - 1, slope(1.0))
  expect not sand.drift(throat - 1, throat, slope(0.0))
  expect sand.drift(throat - 1, throat, slope(0.01))
  expect sand.carried[throat] == Grain { number: 4, came_from: throat - 1 }
}
