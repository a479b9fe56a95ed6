import ./digging { dig, with_bursts }
import ./layout { cell_at }

// The toe's tunnel goes down from its throat to (85, 10), and then left to (75, 10).
fn elbow() -> Sand {
  var ground = with_bursts([:toe, :post])
  dig(edit ground, (85, 0), (85, 10))
  dig(edit ground, (85, 10), (75, 10))
  ground
}

fn spot_beside(column: Int, row: Int, right: Int, down: Int) -> (Int, Int)? {
  spot_at(elbow(), Point { x: column * 200 + 100 + right, y: row * 200 + 100 + down })
    .map(cell => (cell / 30, cell % 30))
}

test "the pointer is on a tunnel up to 0.60 m from a cell's middle, in a straight line" {
  for (right, down) in [(0, 0), (-600, 0), (0, 600), (0, -600), (-360, 480)] {
    expect spot_beside(75, 10, right, down) == (75, 10)
  }

  for (right, down) in [(-601, 0), (0, 601), (0, -601), (-361, 480), (-99_000, -99_000)] {
    expect spot_beside(75, 10, right, down) is none
  }
}

test "the spot is the nearest cell, and of several as near, the leftmost and then the highest" {
  expect spot_beside(80, 10, 100, 0) == (80, 10) and spot_beside(80, 10, 101, 0) == (81, 10)
  expect spot_beside(85, 4, 0, 100) == (85, 4) and spot_beside(85, 4, 0, 101) == (85, 5)
  expect spot_beside(83, 8, 0, 0) == (83, 10)
}

test "a throat that burst is never the spot, but one that was dug out may be" {
  expect spot_beside(85, 0, 0, 0) == (85, 1) and spot_beside(103, 0, 0, 0) is none

  var ground = with_bursts([:molehill])
  dig(edit ground, (121, 0), (100, 0))
  expect spot_at(ground, middle_of(cell_at(103, 0))) == cell_at(103, 0)
}
