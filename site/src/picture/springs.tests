test "a crack stops glowing once its straining cap is taken off" {
  var world = Valley(1, 1)
  for outlet in Outlet.all { world.bags.lay(outlet.slot()) }
  for _ in 0..900 { world.step() }

  // The first cap has been blown off by now, so this one lies on an open crack.
  for _ in 0..2 { world.bags.lay(Outlet.toe.slot()) }
  for _ in 0..60 { world.step() }
  expect world.ground.has_burst(:toe) and Spring(world, :toe, 0).strain > 0

  for _ in 0..2 { world.bags.take_back(Outlet.toe.slot()) }
  expect Spring(world, :toe, 0).strain == 0
}
