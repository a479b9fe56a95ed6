import ../playing { lay_stack, run_for }

test "a crack stops glowing once its straining cap is taken off" {
  var world = Valley(1, 1)
  for outlet in Outlet.all { world.bags.lay(outlet.slot()) }
  run_for(edit world, 15)

  // The first cap has been blown off by now, so this one lies on an open crack.
  lay_stack(edit world, Outlet.toe.slot(), 2)
  run_for(edit world, 1)
  expect world.ground.has_burst(:toe) and Spring(world, :toe, 0).strain > 0

  for _ in 0..2 { world.bags.take_back(Outlet.toe.slot()) }
  expect Spring(world, :toe, 0).strain == 0
}
