import ../valley { Valley }

test "the picture has a place for every missing grain, on the move or in a heap" {
  var world = Valley(1, 1), shown = Grains()
  for _ in 0..200 {
    for _ in 0..6 { world.step() }
    shown.follow(world.ground, 0.1)
    heaped = Outlet.all.sum(outlet => (shown.heap_height(outlet) / 0.22).powi(2)).round()
    expect F32(shown.places().size) + heaped == F32(world.ground.missing.sum())
  }

  expect shown.swimming.size > 0 and shown.spouts.size > 0 and shown.heap_height(:toe) > 0
}
