import ./playing { build_ring, build_rings, first_night, is_decided, is_night, run_until }
import ./report { Report }
import ./tracing

// Lets time pass as the page does, with no button pressed. Any new winter is on ground 9.
fn leave_alone(edit season: Season, seconds: F64) {
  season.advance(seconds)
  if season.way_unasked() is some(way) { expect season.go_on(way, 9) }
}

test "holding a flood brings the next, and holding the last begins again" {
  set_time_limit(240s)
  (number, way) = each((2, Way.next_flood), (3, Way.new_winter))
  var season = Season { ..Season(5), world: Valley(5, number) }
  for _ in 0..2 { season.obey(:raise_crest) }
  build_rings(edit season, [6, 5, 4, 2])
  run_until(edit season, is_night)
  expect ways_on(season.world).first() == way and not season.go_on(:try_again, 9)

  missing = season.world.ground.missing.sum()
  expect season.go_on(way, 9) and missing > 0
  expect (season.world.flood.number, season.world.bags.pile, season.world.ground.missing.sum())
    == (if number == 2 { (3, 0, missing) } else { (1, 36, 0) })
}

test "a lost flood takes no more orders, and a new winter comes at dawn" {
  set_time_limit(240s)
  var season = Season { ..Season(1), world: Valley(1, 2) }
  run_until(edit season, is_night)
  season.obey(:raise_crest)
  leave_alone(edit season, 29.9)
  expect season.world.bags.pile == 36 and ways_on(season.world) == [:try_again, :new_winter]

  leave_alone(edit season, 0.2)
  expect season.world.flood.number == 1 and season.world.phase == :flooding
}

test "the valley takes sixty steps a second, whatever the frame rate" {
  frames = each(4, 25, 60, 144)
  var season = Season(1)
  for _ in 0..frames * 2 { season.advance(1.0 / F64(frames)) }
  expect season.world.steps == 120
}

test "left alone, ground 19 takes its damage into the second flood, and then a new winter comes" {
  set_time_limit(240s)
  var season = Season(19)
  run_until(edit season, is_night)
  leave_alone(edit season, 29.9)
  expect season.world.phase == :held
  leave_alone(edit season, 0.2)
  expect (Report(season.world).number, Report(season.world).missing) == (2, 648)
  nearest = season.world.ground.nearest_to_river() else panic("there's a hollow")
  expect (F64(layout.squared_gap_to_river(nearest)).sqrt() / 5.0).to_fixed(2) == "2.13"

  run_until(edit season, is_night)
  leave_alone(edit season, 29.9)
  expect season.world.phase is :lost(_)
  leave_alone(edit season, 0.2)
  expect (Report(season.world).number, Report(season.world).missing) == (1, 0)
  expect season.world.ground.soil == Valley(9, 1).ground.soil
}

test "tried again, the first flood undermines the bank in the same step, by the same tunnel" {
  set_time_limit(240s)
  var season = Season(1)
  run_until(edit season, is_decided)
  first = copy season.world
  expect first.phase == :collapsing(:undermined) and 56.0 < first.flood.seconds < 57.0
  expect Way.all.all(way => not season.go_on(way, 9))

  run_until(edit season, is_night)
  expect season.go_on(:try_again, 9)
  run_until(edit season, is_decided)
  expect (season.world.phase, season.world.steps) == (first.phase, first.steps)
  expect season.world.ground == first.ground
}

test "once a bag has moved, nights wait for a button until a new winter" {
  set_time_limit(240s)
  var season = Season(1)
  for order in [Order.lay(40), :take_back(40)] { season.obey(order) }
  for way in [Way.try_again, :new_winter] {
    run_until(edit season, is_night)
    leave_alone(edit season, 31.0)
    expect season.go_on(way, 1)
  }

  // These orders move no bag.
  for order in [Order.lay(3), :take_back(40), :clear_crest] { season.obey(order) }
  run_until(edit season, is_night)
  leave_alone(edit season, 31.0)
  expect season.world.phase == :flooding
}

fn fill_times(edit season: Season, outlet: Outlet, presses: Int) {
  for _ in 0..presses {
    expect season.world.can_fill(outlet)
    season.fill(outlet)
  }
}

fn expect_night(season: Season, missing: Int, words: Str) {
  expect Report(season.world).missing == missing and Report(season.world).news.contains(words)
}

fn tunnels(season: Season) -> List<Text> {
  Report(season.world).boils.filter_map(card => card.tunnel)
}

fn expect_orders_do_nothing(season: Season) {
  var tried = copy season
  for order in [Order.lay(40), :take_back(26), :raise_crest, :clear_crest] { tried.obey(order) }
  for outlet in Outlet.all {
    tried.obey(:ring(outlet))
    tried.fill(outlet)
  }

  expect tried.world.bags == season.world.bags and tried.world.ground == season.world.ground
}

test "ground 36's tunnels are filled, its second flood is lost, and Try again undoes the filling" {
  set_time_limit(480s)
  var season = first_night(36, [])
  held = copy season.world
  expect_night(season, 427, "0.80 m short")
  expect tunnels(season) == ["22.00 m of tunnel", "No tunnel", "No tunnel", "0.80 m of tunnel"]

  fill_times(edit season, :toe, 1)
  expect_night(season, 367, "2.26 m short")
  expect tunnels(season)[0] == "18.00 m of tunnel"
  expect (season.world.bags.pile, season.world.bags.buried) == (35, 1)

  fill_times(edit season, :toe, 5)
  expect_night(season, 97, "12.60 m short")
  expect Report(season.world).boils.map(card => card.can_fill) == [false, false, false, true]
  season.fill(:toe)
  expect season.world.bags.pile == 30

  fill_times(edit season, :stump, 1)
  expect_night(season, 85, "There are no tunnels.")

  expect season.go_on(:next_flood, 9) and Report(season.world).missing == 85
  expect (season.world.bags.pile, season.world.bags.buried) == (34, 2)
  expect Outlet.all.map(outlet => season.world.ground.has_burst(outlet))
    == [true, false, false, true]

  run_until(edit season, is_decided)
  expect_orders_do_nothing(season)
  run_until(edit season, is_night)
  leave_alone(edit season, 300.0)
  expect season.world.phase is :lost(_)
  expect_orders_do_nothing(season)

  expect season.go_on(:try_again, 9)
  expect_night(season, 427, "0.80 m short")
  expect season.world.bags.pile == 36 and season.world.ground == held.ground

  // It's the same winter, in which bags have moved.
  leave_alone(edit season, 31.0)
  expect season.world.phase == :held
}

test "Fill takes the grains adrift, then its own heap, and then the nearest to the bank" {
  set_time_limit(240s)
  var season = first_night(1, [4, 4])
  expect season.world.ground.heaps == [76, 62, 502, 44] and Report(season.world).in_water == 6

  fill_times(edit season, :toe, 2)
  expect season.world.ground.heaps == [0, 23, 502, 44] and Report(season.world).in_water == 1
  expect_night(season, 570, "5.49 m short")
}

test "Fill waits for a bag on the pile, and rings stand dry for the next flood" {
  set_time_limit(240s)
  var season = first_night(1, [6, 5, 4, 2])
  fill_times(edit season, :toe, 2)
  expect season.world.bags.pile == 0 and Report(season.world).missing == 157
  for outlet in Outlet.all { season.fill(outlet) }
  expect Report(season.world).missing == 157
  expect Report(season.world).boils.all(card => not card.can_fill)

  season.obey(:clear(:stump))
  expect season.world.bags.pile == 4 and season.world.can_fill(:post)

  expect season.go_on(:next_flood, 9)
  world = season.world
  expect Outlet.all.map(outlet => world.bags.ring_height(outlet)) == [6, 5, 4, 0]
  expect world.surface.depths[layout.bank_toe..].all(depth => depth == 0.0)
  expect (world.bags.pile, world.bags.buried) == (6, 0)
  expect Outlet.all[1..].map(outlet => tracing.tunnel(world.ground, outlet).size) == [15, 8, 15]

  // There's no filling by day.
  season.fill(:post)
  expect Report(season.world).missing == 157 and season.world.bags.pile == 6
}

test "Try again goes back to the very step in which the bank held, however long its frame was" {
  set_time_limit(240s)
  var season = Season(36)
  season.advance(90.0)
  season.obey(:ring(:toe))
  expect season.go_on(:next_flood, 9)
  run_until(edit season, is_night)
  expect season.go_on(:try_again, 9)
  expect (season.world.phase, season.world.phase_seconds) == (:held, 0.0)
  expect season.world.bags.pile == 36
}

// Each night the stump's ring is taken up, to pay for up to five Fills, which dawn makes good.
fn play_winter(uses_fill: Bool, courses: [Int]) -> Season {
  var season = first_night(1, courses)
  while season.world.is_between_floods() {
    season.obey(:clear(:stump))
    for outlet in Outlet.all {
      while uses_fill and season.world.bags.buried < 5 and season.world.can_fill(outlet) {
        season.fill(outlet)
      }
    }

    expect season.go_on(:next_flood, 9)
    season.obey(:raise_crest)
    build_ring(edit season, :stump, courses[3])
    run_until(edit season, is_night)
  }

  season
}

test "rings, crest bags and Fills hold a whole winter, and then only a new one is offered" {
  set_time_limit(480s)
  var season = play_winter(true, [5, 5, 4, 3])
  expect (season.world.flood.number, season.world.phase) == (3, :held)
  expect_orders_do_nothing(season)

  // This plan has emptied the pile, so they're tried with bags to spare as well.
  Order.clear(:stump).carry_out(edit season.world.bags)
  expect_orders_do_nothing(season)
  expect ways_on(season.world) == [:new_winter]
  for way in [Way.next_flood, :try_again] { expect not season.go_on(way, 9) }
}

test "the same plan without its Fills loses the second flood" {
  set_time_limit(480s)
  season = play_winter(false, [5, 5, 4, 3])
  expect (season.world.flood.number, season.world.phase) == (2, :lost(:undermined))
}

test "after the last flood is lost, Try again goes back to the second night" {
  set_time_limit(480s)
  var season = play_winter(true, [6, 5, 4, 2])
  expect (season.world.flood.number, season.world.phase) == (3, :lost(:undermined))
  expect season.go_on(:try_again, 9)
  expect (season.world.flood.number, season.world.phase) == (2, :held)
  expect season.world.bags.buried == 0 and season.world.bags.stacks[17] == 1
}

// Plays ground 1 as far as the last flood's start. Each later flood gets one order for the crest.
fn at_last_dawn(second_crest: Order, last_crest: Order) -> Season {
  var season = first_night(1, [5, 5, 4, 3])
  expect_night(season, 245, "The bank held. The nearest tunnel stopped 8.42 m short")
  season.obey(:clear(:stump))
  for outlet in [Outlet.toe, :toe, :post, :molehill, :stump] { fill_times(edit season, outlet, 1) }
  expect_night(season, 47, "There are no tunnels.")

  expect season.go_on(:next_flood, 9)
  season.obey(second_crest)
  build_ring(edit season, :stump, 3)
  run_until(edit season, is_night)
  expect_night(season, 467, "The bank held. The nearest tunnel stopped 4.16 m short")
  season.obey(:clear(:stump))
  fill_times(edit season, :toe, 5)
  expect Report(season.world).missing == 212

  expect season.go_on(:next_flood, 9)
  season.obey(last_crest)
  build_ring(edit season, :stump, 3)
  season
}

test "a winter with both crest bags on the middle ends with the last flood held" {
  set_time_limit(480s)
  var season = at_last_dawn(:raise_crest, :raise_crest)
  run_until(edit season, is_night)
  expect Report(season.world).news
    == "You held the winter's last flood. The nearest tunnel stopped 2.61 m short of the river."
  expect Report(season.world).missing == 729 and bag_counts(season) == (0, 36, 0)
  expect tunnels(season)
    == ["29.40 m of tunnel", "6.20 m of tunnel", "2.00 m of tunnel", "1.60 m of tunnel"]
}

test "the same winter with one bag on each end of the crest ends with the crest cut" {
  set_time_limit(480s)
  var season = at_last_dawn(:lay(16), :lay(18))
  expect (Report(season.world).crest.label, Report(season.world).crest_top) == ("Too low", "3.95 m")

  run_until(edit season, is_decided)
  expect season.world.phase == :collapsing(:overtopped)
    and 68.6 <= season.world.flood.seconds < 68.7
  expect Report(season.world).missing == 684

  run_until(edit season, is_night)
  expect Report(season.world).news
    == "The farm is flooded. The river came over the top of the bank."
}

fn crest_and_forecast(season: Season) -> (Str, Text) {
  (Report(season.world).crest.label, Report(season.world).forecast)
}

test "between floods, the crest's card and the forecast are about the coming one" {
  set_time_limit(240s)
  var season = first_night(36, [])
  expect crest_and_forecast(season) == ("Too low", "Next crests at 3.72 m")
  season.obey(:raise_crest)
  expect crest_and_forecast(season) == ("High enough", "Next crests at 3.72 m")
  expect season.go_on(:next_flood, 9)
  expect crest_and_forecast(season) == ("High enough", "Crests at 3.72 m")

  // No flood follows one that's lost.
  run_until(edit season, is_night)
  expect crest_and_forecast(season) == ("Fallen", "Crests at 3.72 m")
}

test "the bag that held the second flood is too low for the third" {
  set_time_limit(240s)
  var season = Season { ..Season(5), world: Valley(5, 2) }
  season.obey(:raise_crest)
  build_rings(edit season, [6, 5, 4, 2])
  run_until(edit season, is_night)
  expect crest_and_forecast(season) == ("Too low", "Next crests at 4.00 m")
  season.obey(:raise_crest)
  expect crest_and_forecast(season) == ("High enough", "Next crests at 4.00 m")
}

// `below` is how many millimeters the click is below the cell's middle.
fn click_cell(edit season: Season, column: Int, row: Int, below: Int = 0) {
  at = Point { x: column * 200 + 100, y: row * 200 + 100 + below }
  season.click(at, orders.slot_at(F32(column) + 0.5))
}

// The bags on the pile, laid and buried.
fn bag_counts(season: Season) -> (Int, Int, Int) {
  stock = Report(season.world).stock
  (stock.pile, stock.stacks.sum(), stock.buried)
}

test "a click on ground 19's nearest tip wins more room than Fill does, and the night waits" {
  set_time_limit(240s)
  var season = first_night(19, []), pressed = copy season
  expect_night(season, 648, "2.13 m short")
  expect tunnels(season)[0] == "30.00 m of tunnel"

  click_cell(edit season, 22, 12)
  expect_night(season, 588, "3.12 m short")
  expect tunnels(season)[0] == "26.00 m of tunnel" and bag_counts(season) == (35, 0, 1)
  leave_alone(edit season, 60.0)
  expect season.world.phase == :held

  pressed.fill(:toe)
  expect_night(pressed, 588, "2.84 m short")
}

test "a click on a side branch takes its own heap first, and leaves the nearest tip alone" {
  set_time_limit(240s)
  var season = first_night(1, [6]), pressed = copy season
  expect season.world.ground.heaps == [50, 468, 0, 37]

  click_cell(edit season, 58, 18)
  expect season.world.ground.heaps == [0, 458, 0, 37] and tunnels(season)[0] == "19.20 m of tunnel"
  expect_night(season, 496, "5.10 m short")

  pressed.fill(:toe)
  expect Report(pressed.world).news.contains("5.97 m short")
}

test "a click under the toe fills the post's tunnel, if that's whose cell it's on" {
  set_time_limit(240s)
  var season = first_night(1, [5, 3])
  expect tunnels(season)[..2] == ["22.60 m of tunnel", "5.20 m of tunnel"]

  click_cell(edit season, 85, 3)
  expect tunnels(season)[..2] == ["22.60 m of tunnel", "1.20 m of tunnel"]
  expect Report(season.world).missing == 625 and season.world.bags.cap(:toe) == 0
}

test "a click 0.70 m from a tunnel lays a bag, and one 0.50 m from it fills it" {
  set_time_limit(240s)
  var season = first_night(36, [])
  click_cell(edit season, 141, 1, below: 700)
  expect Report(season.world).missing == 427 and bag_counts(season) == (35, 1, 0)
  expect season.world.bags.stacks[47] == 1

  click_cell(edit season, 141, 1, below: 500)
  expect Report(season.world).missing == 415 and bag_counts(season) == (34, 1, 1)
  expect tunnels(season)[3] == "No tunnel" and season.world.ground.has_burst(:stump)
}

test "a click on a tunnel does nothing until there's a bag on the pile" {
  set_time_limit(240s)
  var season = first_night(1, [6, 5, 4, 2])
  fill_times(edit season, :toe, 2)
  click_cell(edit season, 134, 1)
  expect Report(season.world).missing == 157 and bag_counts(season) == (0, 34, 2)

  // This is what a shift-click there asks for.
  season.obey(:take_back(134 / 3))
  expect season.world.bags.ring_height(:stump) == 1
  click_cell(edit season, 134, 1)
  expect Report(season.world).missing == 112 and bag_counts(season) == (0, 33, 3)
  expect tunnels(season)[3] == "No tunnel"
}

test "a click over a tunnel lays a bag by day, and does nothing after a loss" {
  set_time_limit(240s)
  var season = first_night(36, [])
  (cell, at) = (layout.cell_at(141, 1), pointing.middle_of(layout.cell_at(141, 1)))
  expect season.world.spot_at(at) == cell and season.go_on(:next_flood, 9)
  click_cell(edit season, 141, 1)
  expect Report(season.world).missing == 427 and bag_counts(season) == (35, 1, 0)

  run_until(edit season, is_night)
  lost = copy season.world
  expect lost.phase is :lost(_) and lost.ground.is_open(cell) and lost.spot_at(at) is none
  click_cell(edit season, 141, 1)
  expect season.world.bags == lost.bags and season.world.ground == lost.ground
}
