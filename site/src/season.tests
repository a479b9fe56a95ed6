import ./layout { Outlet }
import ./report { Report }

fn run_to_night(edit season: Season) {
  while not season.world.phase.is_night() { season.step() }
}

// The courses run from the toe outward.
fn build_rings(edit season: Season, courses: [Int]) {
  for at, count in courses {
    for _ in 0..count { season.obey(:ring(Outlet.all[at])) }
  }
}

// Lets time pass as the page does, with no button pressed. Any new winter is on ground 9.
fn leave_alone(edit season: Season, seconds: F64) {
  season.advance(seconds)
  if season.way_unasked() is some(way) { expect season.go_on(way, 9) }
}

test "holding a flood brings the next, and holding the last begins again" {
  set_time_limit(240s)
  (number, way) = each((2, Way.next_flood), (3, Way.new_winter))
  var season = Season { ..Season(5), world: Valley(5, number) }
  for _ in 0..2 { season.obey(:raise_crest) }
  build_rings(edit season, [6, 5, 4, 2])
  run_to_night(edit season)
  expect ways_on(season.world).first() == way and not season.go_on(:try_again, 9)

  missing = season.world.ground.missing.sum()
  expect season.go_on(way, 9) and missing > 0
  expect (season.world.flood.number, season.world.bags.pile, season.world.ground.missing.sum())
    == (if number == 2 { (3, 0, missing) } else { (1, 36, 0) })
}

test "a lost flood takes no more orders, and a new winter comes at dawn" {
  set_time_limit(240s)
  var season = Season { ..Season(1), world: Valley(1, 2) }
  run_to_night(edit season)
  season.obey(:raise_crest)
  leave_alone(edit season, 29.9)
  expect season.world.bags.pile == 36 and ways_on(season.world) == [:try_again, :new_winter]

  leave_alone(edit season, 0.2)
  expect season.world.flood.number == 1 and season.world.phase == :flooding
}

test "the valley takes sixty steps a second, whatever the frame rate" {
  frames = each(4, 25, 60, 144)
  var season = Season(1)
  for _ in 0..frames * 2 { season.advance(1.0 / F64(frames)) }
  expect season.world.steps == 120
}

test "left alone, ground 19 takes its damage into the second flood, and then a new winter comes" {
  set_time_limit(240s)
  var season = Season(19)
  run_to_night(edit season)
  leave_alone(edit season, 29.9)
  expect season.world.phase == :held
  leave_alone(edit season, 0.2)
  expect (Report(season.world).number, Report(season.world).missing) == (2, 648)
  nearest = season.world.ground.nearest_to_river() else panic("there's a hollow")
  expect (F64(layout.squared_gap_to_river(nearest)).sqrt() / 5.0).to_fixed(2) == "2.13"

  run_to_night(edit season)
  leave_alone(edit season, 29.9)
  expect season.world.phase is :lost(_)
  leave_alone(edit season, 0.2)
  expect (Report(season.world).number, Report(season.world).missing) == (1, 0)
  expect season.world.ground.soil == Valley(9, 1).ground.soil
}

test "tried again, the first flood undermines the bank in the same step, by the same tunnel" {
  set_time_limit(240s)
  var season = Season(1)
  while season.world.phase is :flooding { season.step() }
  first = copy season.world
  expect first.phase == :collapsing(:undermined) and 56.0 < first.flood.seconds < 57.0
  expect Way.all.all(way => not season.go_on(way, 9))

  run_to_night(edit season)
  expect season.go_on(:try_again, 9)
  while season.world.phase is :flooding { season.step() }
  expect (season.world.phase, season.world.steps) == (first.phase, first.steps)
  expect season.world.ground == first.ground
}

test "once a bag has moved, nights wait for a button until a new winter" {
  set_time_limit(240s)
  var season = Season(1)
  for order in [Order.lay(40), :take_back(40)] { season.obey(order) }
  for way in [Way.try_again, :new_winter] {
    run_to_night(edit season)
    leave_alone(edit season, 31.0)
    expect season.go_on(way, 1)
  }

  // These orders move no bag.
  for order in [Order.lay(3), :take_back(40), :clear_crest] { season.obey(order) }
  run_to_night(edit season)
  leave_alone(edit season, 31.0)
  expect season.world.phase == :flooding
}
