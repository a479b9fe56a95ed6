fn ringed(courses: Int) -> Bags {
  var ring = Bags()
  for _ in 0..courses { ring.raise_ring(:post) }
  ring
}

test "a spring fills its ring to the brim, and only wets the field outside" {
  courses = each(0, 2, 4)
  var surface = Surface(3.0)
  for _ in 0..1200 {
    surface.pour(103, 4.0 * step_seconds)
    surface.flow(ringed(courses))
    surface.drain()
  }

  brim = F64(courses) * 1.75
  expect brim < surface.depths[101] < brim + 1.0
  expect surface.depths[114] < 1.0 and surface.depths[170] == 0.0
}

test "bare clay has the help of the water on it, and a cap with no bag beside it of the deepest" (
  outlet: Outlet,
  splashes: [u8; 15],
  stacks: [bags.Stack; 5],
) {
  var surface = Surface(3.0), stock = Bags()
  for at, amount in splashes { surface.pour(outlet.column - 7 + at, F64(amount) / 20.0) }
  for at in [0, 1, 3, 4] {
    for _ in 0..stacks[at] { stock.lay(outlet.slot() - 2 + at) }
  }

  expect surface.pool_depth(outlet, stock) == surface.depths[outlet.column]

  for _ in 0..6 {
    for slot in [outlet.slot() - 1, outlet.slot() + 1] { stock.take_back(slot) }
  }

  for _ in 0..max(stacks[2], 1) { stock.lay(outlet.slot()) }
  expect surface.depths[outlet.column - 4..=outlet.column + 4].max()
    == surface.pool_depth(outlet, stock)
}

test "bags count as water only as high as they're hemmed in on both sides" {
  (stacks, depth) = each(
    ([0, 3, 2, 3, 0], 3.5),
    ([0, 3, 6, 3, 0], 5.25),
    ([0, 5, 6, 2, 0], 3.5),
    ([0, 0, 6, 2, 4], 3.5),
    ([0, 6, 6, 0, 6], 0.0),
    ([6, 0, 6, 0, 6], 0.0),
  )
  var stock = Bags()
  for at, height in stacks {
    for _ in 0..height { stock.lay(26 + at) }
  }

  expect Surface(3.0).pool_depth(:toe, stock) == depth
}

test "flowing makes no water and loses none" (splashes: List<(Column, u8)>) {
  var surface = Surface(10.0)
  for (column, amount) in splashes { surface.pour(column, F64(amount) / 10.0) }
  before = surface.depths.sum()
  ring = ringed(3)
  for _ in 0..50 { surface.flow(ring) }
  expect (surface.depths.sum() - before).abs() < 1e-6
  expect surface.depths.all(depth => depth >= 0.0)
}

test "a river above the crest spills over, unless a bag is in its way" {
  has_bag = each(false, true)
  var surface = Surface(18.0), wall = Bags()
  if has_bag { wall.lay(17) }
  for step in 0..900 {
    surface.set_river(18.0 + min(F64(step) / 600.0, 1.0))
    surface.flow(wall)
  }

  expect (surface.depths[layout.crest_end..].sum() == 0.0) == has_bag
}

test "a slumped bank is lower, but has all of its earth" {
  var surface = Surface(3.0)
  before = surface.land.sum()
  for _ in 0..600 { surface.slump() }
  expect surface.land.all(height => height < 13.0)
  expect (surface.land.sum() - before).abs() < 1e-6
}
