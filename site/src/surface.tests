fn ringed(courses: Int) -> Bags {
  var ring = Bags()
  for _ in 0..courses { ring.raise_ring(:post) }
  ring
}

test "a spring fills its ring to the brim, and only wets the field outside" {
  courses = each(0, 2, 4)
  var surface = Surface(3.0)
  for _ in 0..1200 {
    surface.pour(103, 4.0 * step_seconds)
    surface.flow(ringed(courses))
    surface.drain()
  }

  brim = F64(courses) * 1.75
  expect brim < surface.depths[101] < brim + 1.0
  expect surface.depths[114] < 1.0 and surface.depths[170] == 0.0
}

test "flowing makes no water and loses none" (splashes: List<(Column, u8)>) {
  var surface = Surface(10.0)
  for (column, amount) in splashes { surface.pour(column, F64(amount) / 10.0) }
  before = surface.depths.sum()
  ring = ringed(3)
  for _ in 0..50 { surface.flow(ring) }
  expect (surface.depths.sum() - before).abs() < 1e-6
  expect surface.depths.all(depth => depth >= 0.0)
}

test "a river above the crest spills over, unless a bag is in its way" {
  has_bag = each(false, true)
  var surface = Surface(18.0), wall = Bags()
  if has_bag { wall.lay(17) }
  for step in 0..900 {
    surface.set_river(18.0 + min(F64(step) / 600.0, 1.0))
    surface.flow(wall)
  }

  expect (surface.depths[layout.crest_end..].sum() == 0.0) == has_bag
}

test "a slumped bank is lower, but has all of its earth" {
  var surface = Surface(3.0)
  before = surface.land.sum()
  for _ in 0..600 { surface.slump() }
  expect surface.land.all(height => height < 13.0)
  expect (surface.land.sum() - before).abs() < 1e-6
}
