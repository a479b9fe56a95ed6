import ./layout { Outlet }

fn run_to_night(edit season: Season) {
  while not season.world.phase.is_night() { season.advance(1.0) }
}

test "holding a flood brings the next, and holding the last begins again" {
  set_time_limit(240s)
  number = each(2, 3)
  var season = Season { world: Valley(5, number) }
  for _ in 0..2 { season.obey(:raise_crest) }
  for index, courses in [6, 5, 4, 2] {
    for _ in 0..courses { season.obey(:ring(Outlet.all[index])) }
  }

  run_to_night(edit season)
  season.move_on(9)
  expect season.world.flood.number == (if number == 2 { 3 } else { 1 })
  expect season.world.bags.pile == 36 and season.world.ground.lifted == 0
}

test "a lost flood takes no more orders, and comes again at dawn" {
  set_time_limit(240s)
  var season = Season { world: Valley(1, 2) }
  run_to_night(edit season)
  season.obey(:raise_crest)
  season.advance(28.0)
  expect season.world.bags.pile == 36 and not season.is_dawn()

  season.advance(3.0)
  expect season.is_dawn()
  season.move_on(9)
  expect season.world.flood.number == 2
}

test "the valley takes sixty steps a second, whatever the frame rate" {
  frames = each(4, 25, 60, 144)
  var season = Season()
  for _ in 0..frames * 2 { season.advance(1.0 / F64(frames)) }
  expect season.world.steps == 120
}

test "the next flood is on the ground that its seed gives" {
  var season = Season()
  season.move_on(9)
  expect season.world.ground.soil == Valley(9, 1).ground.soil
}
