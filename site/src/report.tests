fn run_until(edit world: Valley, is_done: fn(Valley) -> Bool) {
  while not is_done(world) { world.step() }
}

test "the report follows a boil from its first strain until it's capped" {
  var world = Valley(1, 1)
  expect Report(world).boils.all(boil => boil.condition is :quiet)

  run_until(edit world, now => condition_of(now, :toe) is not :quiet)
  expect condition_of(world, :toe) == :straining and not world.ground.has_burst(:toe)
  expect Report(world).news == "The pressure is forcing its way up through the clay."

  run_until(edit world, now => now.seepage.outflow(:toe) > 0.0)
  expect condition_of(world, :toe) == :clear

  run_until(edit world, now => now.ground.heaps[0] == 20)
  expect Report(world).boils[0] == BoilReport { outlet: :toe, condition: :muddy, grains: 20 }

  world.bags.lay(Outlet.toe.slot())
  expect condition_of(world, :toe) == :capped
}

test "the last flood needs two bags on the crest, one on top of the other" {
  var world = Valley(1, 3)
  world.bags.lay(16)
  world.bags.lay(18)
  expect Report(world).bank_top == "3.95 m" and Report(world).forecast == "4.00 m"
  expect Report(world).news == "This flood will be higher than the bank. Raise the crest."

  world.bags.lay(18)
  expect Report(world).bank_top == "4.30 m" and Report(world).crest == :high_enough
}

test "a close call is measured from the tunnel's tip to the riverbed" {
  var world = Valley(1, 1)
  expect close_call(world) == "No tunnel formed."
  run_until(edit world, now => now.ground.has_burst(:toe))
  expect close_call(world) == "The nearest tunnel stopped 12.60 m short of the river."
}
