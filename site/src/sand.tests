const throat = Outlet.toe.throat()
const beside = throat - layout.rows
const behind = beside - layout.rows

fn even_sand() -> Sand { Sand(List.filled(cell_count, :sand(0.5))) }

// The head falls by `drop` from each column to the next.
fn slope(drop: F64) -> List<F64> {
  List.filled_by(cell_count, cell => F64(layout.columns - layout.column_of(cell)) * drop)
}

test "the strongest flow lifts nothing until there's an opening" {
  var sand = even_sand()
  expect not sand.lift(beside, throat, slope(99.0))
  sand.burst(:toe)
  expect not sand.lift(behind, throat, slope(99.0))
  expect sand.lift(beside, throat, slope(99.0))
}

test "a grain holds against a weak flow, a backward one, or one that isn't a number" {
  var sand = even_sand()
  sand.burst(:toe)
  expect not sand.lift(beside, throat, slope(each(0.0, 0.49, -9.0, (-1.0).sqrt())))
  expect sand.lift(beside, throat, slope(0.5))
}

test "a second grain waits until the first has left" {
  var sand = even_sand()
  sand.burst(:toe)
  expect sand.lift(beside, throat, slope(1.0))
  expect not sand.lift(beside, throat, slope(1.0))
  expect sand.cast_up(:toe)
  expect sand.lift(beside, throat, slope(1.0))
  expect (sand.lifted, sand.grains_in_water()) == (2, 1)
  expect sand.heaps == [1, 0, 0, 0]
}

test "an emptied cell becomes tunnel, and grains from behind it pass through" {
  var sand = even_sand()
  sand.burst(:toe)
  for _ in 0..grains_per_cell {
    expect not sand.is_open(beside)
    expect sand.lift(beside, throat, slope(1.0)) and sand.cast_up(:toe)
  }

  expect sand.reach[beside] == 1
  expect sand.lift(behind, beside, slope(1.0))
  expect not sand.drift(beside, throat, slope(0.0))
  expect sand.drift(beside, throat, slope(0.01))
  expect sand.carried[throat] == Grain { number: 3, came_from: behind }
}
