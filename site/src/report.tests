import ./playing {
  build_ring, build_rings, first_night, is_decided, is_night, lay_stack, run_until,
}

test "the report follows a boil from its first strain until it's capped" {
  var world = Valley(1, 1)
  expect Report(world).boils.all(boil => boil.condition is :quiet)

  run_until(edit world, now => condition_of(now, :toe) is not :quiet)
  expect condition_of(world, :toe) == :straining and not world.ground.has_burst(:toe)
  expect Report(world).news == "The pressure is forcing its way up through the clay."

  run_until(edit world, now => now.seepage.outflow(:toe) > 0.0)
  expect condition_of(world, :toe) == :clear

  run_until(edit world, now => now.ground.heaps[0] == 20)
  expect Report(world).boils[0] == BoilReport { outlet: :toe, condition: :muddy, grains: 20 }

  world.bags.lay(Outlet.toe.slot())
  expect condition_of(world, :toe) == :capped
}

test "a boil whose straining cap has been taken off isn't about to burst" {
  var world = Valley(1, 1)
  for outlet in Outlet.all[1..] { lay_stack(edit world, outlet.slot(), 6) }
  run_until(edit world, now => now.ground.has_burst(:toe))
  world.bags.lay(Outlet.toe.slot())
  run_until(edit world, now => now.boils[0].strain > 0.8)

  world.bags.take_back(Outlet.toe.slot())
  run_until(edit world, now => now.seepage.outflow(:toe) > 0.0)
  expect condition_of(world, :toe) is :clear | :muddy
}

test "the last flood needs two bags on the crest, one on top of the other" {
  var world = Valley(1, 3)
  world.bags.lay(16)
  world.bags.lay(18)
  expect Report(world).crest_top == "3.95 m" and Report(world).forecast == "Crests at 4.00 m"
  expect Report(world).news == "This flood will be higher than the bank. Raise the crest."

  world.bags.lay(18)
  expect Report(world).crest_top == "4.30 m" and Report(world).crest == :high_enough
}

test "a close call is measured from the tunnel's tip to the riverbed" {
  var world = Valley(1, 1)
  expect close_call(world) == "There are no tunnels."

  // A throat that burst is no tunnel by itself.
  run_until(edit world, now => now.ground.has_burst(:stump))
  expect close_call(world) == "There are no tunnels."
  run_until(edit world, now => now.ground.has_burst(:toe))
  expect close_call(world) == "The nearest tunnel stopped 12.60 m short of the river."
}

test "the cards give their tunnels' lengths by night, and not before" {
  set_time_limit(120s)
  var world = Valley(36, 1)
  run_until(edit world, now => now.steps == 81 * 60)
  expect Report(world).boils.all(card => card.tunnel is none)
  run_until(edit world, is_night)
  expect Report(world).boils.filter_map(card => card.tunnel)
    == ["22.00 m of tunnel", "No tunnel", "No tunnel", "0.80 m of tunnel"]
}

pub const about_fill =
  "Each Fill buries one bag, and packs up to 4.00 m of tunnel with sand from the heaps."

test "after a win, the page gives the straight line from the nearest hollow to the riverbed" {
  set_time_limit(240s)
  (seed, courses, meters) = each((19, 0, "2.13"), (36, 0, "0.80"), (44, 2, "4.53"), (59, 2, "0.72"))
  var world = Valley(u16(seed), 1)
  build_ring(edit world, :toe, courses)
  run_until(edit world, is_decided)
  expect news(world)
    == "The bank held. The nearest tunnel stopped {meters} m short of the river. {about_fill}"
}

test "the advice follows a flood that's left alone, until a tunnel brings the bank down" {
  set_time_limit(120s)
  var world = Valley(1, 1)
  expect news(world) == "The river is seeping under the bank. Watch the field for boils."

  run_until(edit world, now => now.steps == 42 * 60)
  expect news(world) == "That sand comes from a growing tunnel. Ring the boil to slow it."
  expect Report(world).percent_passed == 51 and Report(world).river == "3.40 m"

  // The first hollow in these columns is one cell along from the riverbed's end, and five down.
  run_until(edit world, now => now.ground.reach[..24 * 30].any(steps => steps is not none))
  expect close_call(world) == "The nearest tunnel stopped 1.02 m short of the river."

  run_until(edit world, is_decided)
  expect news(world) == "A tunnel has reached the river. The bank is going!"
  expect Report(world).crest == :fallen
  expect close_call(world) == "The nearest tunnel stopped 0.40 m short of the river."
}

test "a bank that's overtopped gets a warning first, and no tunnel is blamed" {
  set_time_limit(120s)
  var world = Valley(1, 3)
  run_until(edit world, now => now.spill() > 1.0)
  expect news(world) == "The river is coming over the top. Raise the crest!"

  run_until(edit world, is_decided)
  expect news(world) == "The river has cut through the crest. The bank is going!"

  run_until(edit world, is_night)
  expect news(world) == "The farm is flooded. The river came over the top of the bank."
}

test "the advice doesn't flicker while a ringed boil is on the edge of running clear" {
  set_time_limit(120s)
  var world = Valley(9, 1), said = "", said_at = 0
  build_rings(edit world, [6, 5, 4, 2])
  while world.phase is :flooding {
    world.step()
    if news(world) == said { continue }
    if [clear_advice, loose_advice].has(news(world)) and said.starts_with("That sand") {
      expect world.steps - said_at >= 60
    }

    (said, said_at) = (news(world), world.steps)
  }
}

table urgency(condition: Condition) -> Int {
  :quiet or :capped => 0
  :clear            => 1
  :muddy            => 2
  :straining        => 3
}

// The advice follows the most urgent card.
test "left alone, a card that gets more urgent doesn't calm down again within two seconds" {
  set_time_limit(240s)
  var world = Valley(each(2, 5, 9), 1), last = [0; 4], alarms = List<(Outlet, Int, Int)>()
  courses = each(0, 2, 4)
  build_rings(edit world, [courses; 4])
  while world.phase is :flooding {
    world.step()
    now = Outlet.all.map(outlet => urgency(condition_of(world, outlet)))
    for at, outlet in Outlet.all {
      if now[at] > replace(edit last[at], now[at]) { alarms.push((outlet, now[at], world.steps)) }
    }

    for (outlet, level, raised_at) in alarms {
      expect now[Int(outlet)] >= level or world.steps - raised_at >= 120
    }
  }

  expect alarms.size >= 4
}

test "the farm isn't called flooded while a ring keeps the river out of its yard" {
  set_time_limit(120s)
  var world = Valley(3, 1)
  build_ring(edit world, :stump, 6)
  run_until(edit world, is_night)
  expect world.surface.depths[layout.yard_start..].sum() == 0.0
  expect news(world) == "The bank has fallen. This is the tunnel that brought it down."
}

test "ringed boils run clear for a spell once their pools have risen, and stop as the river falls" {
  set_time_limit(120s)
  var world = Valley(1, 1)
  build_rings(edit world, [4; 4])
  run_until(edit world, now => now.steps == 40 * 60)
  expect Report(world).boils.any(card => card.condition is :clear) and news(world) == loose_advice

  run_until(edit world, now => now.steps == 79 * 60)
  expect news(world) == "The river is going down."

  run_until(edit world, is_night)
  expect news(world).starts_with("The bank held. The nearest tunnel stopped")
}

test "as the last flood falls, the crest needs no bags, and then the winter is over" {
  set_time_limit(120s)
  var world = Valley(5, 3)
  lay_stack(edit world, 17, 2)
  build_rings(edit world, [6, 5, 4, 2])
  run_until(edit world, now => now.steps == 78 * 60)
  for _ in 0..2 { world.bags.take_back(17) }
  expect Report(world).crest == :high_enough

  run_until(edit world, is_night)
  expect news(world).starts_with("You held the winter's last flood.")
  expect not news(world).contains("Fill") and not Report(world).offers_fill
  expect (Report(world).crest, Report(world).forecast) == (:high_enough, "Crests at 4.00 m")
}

const clear_advice = "Clear water does little harm. Keep watching for sand."
const loose_advice = "Sand is coming loose underground. A tunnel is growing."

test "the advice warns of a tunnel that grows to the river while every boil runs clear" {
  set_time_limit(240s)
  (post_courses, starts_at, falls_at) = each((3, 4.35, 9.3), (1, 2.5, 3.5))
  var world = first_night(1, [6, post_courses]).world
  world.bags.lay(17)
  world.begin_next_flood()

  at_dawn = copy world.ground.missing
  while world.ground.missing == at_dawn {
    expect news(world) != loose_advice
    if world.steps == 3 * 60 { expect news(world) == clear_advice }
    world.step()
  }

  expect (world.flood.seconds - starts_at).abs() < 0.06
  while world.phase is :flooding {
    expect news(world) == loose_advice
    if post_courses == 3 {
      expect Report(world).boils.all(card => card.condition is :clear)
    }

    world.step()
  }

  expect world.phase == :collapsing(:undermined) and (world.flood.seconds - falls_at).abs() < 0.06
}

test "loose sand takes the place of clear water in the advice, but not of a muddy boil" {
  set_time_limit(120s)
  muddy_advice = "That sand comes from a growing tunnel. Ring the boil to slow it."
  var world = Valley(1, 1)
  build_rings(edit world, [6, 5, 4, 2])
  for (second, words) in [
    (30, muddy_advice),
    (52, clear_advice),
    (56, loose_advice),
    (59, clear_advice),
    (61, loose_advice),
    (65, muddy_advice),
  ] {
    run_until(edit world, now => now.steps == second * 60)
    expect news(world) == words
  }

  run_until(edit world, is_night)
  expect world.phase == :held and Report(world).missing == 244
}

test "all winter, loose sand is told of for 2.5 seconds, unless there's a more urgent warning" {
  set_time_limit(240s)
  var world = Valley(each(1, 5, 9), 1), times_told = 0
  build_rings(edit world, [6, 5, 4, 1])
  loop {
    var missing = world.ground.missing.sum(), steps_left = 0
    while world.phase is :flooding {
      is_urgent = crest_of(world) is :too_low
        or Outlet.all.any(outlet => condition_of(world, outlet) is :straining | :muddy)
      expect (news(world) == loose_advice) == (steps_left > 0 and not is_urgent)
      if news(world) == loose_advice { times_told += 1 }

      world.step()
      now_missing = world.ground.missing.sum()
      steps_left = if now_missing > replace(edit missing, now_missing) {
        150
      } else {
        steps_left - 1
      }
    }

    if not world.is_between_floods() { break }
    world.bags.lay(17)
    world.begin_next_flood()
  }

  expect times_told > 0
}

const over_the_top = "The river is coming over the top. Raise the crest!"

// The second flood, after a night in which the toe was filled twice.
fn second_dawn() -> Valley {
  var world = first_night(1, [6, 5, 4, 2]).world
  for _ in 0..2 { expect world.fill(:toe) }
  world.begin_next_flood()
  world
}

test "the alarm stops as soon as the crest is raised, and a crest that's left too low is cut" {
  set_time_limit(240s)
  var world = second_dawn()
  run_until(edit world, now => now.steps == 23 * 60)
  expect news(world) == over_the_top
  run_until(edit world, now => now.steps == 24 * 60)

  var left_low = copy world
  run_until(edit left_low, is_decided)
  expect left_low.phase == :collapsing(:overtopped) and left_low.flood.seconds.to_fixed(1) == "60.1"

  world.bags.lay(17)
  while world.phase is :flooding {
    expect news(world) != over_the_top
    world.step()
  }

  expect news(world).starts_with("The bank held. The nearest tunnel stopped 6.18 m short")
}

test "a bag's splash on a crest that's high enough sets off no alarm, and never cuts it" {
  set_time_limit(240s)
  var world = second_dawn(), times_laid = 0
  world.bags.lay(17)
  while world.phase is :flooding {
    if world.steps >= 24 * 60 and world.steps % 60 == 0 and times_laid < 25 {
      if world.bags.stacks[16] == 0 {
        world.bags.lay(16)
        times_laid += 1
      } else {
        world.bags.take_back(16)
      }
    }

    world.step()
    expect news(world) != over_the_top
  }

  expect world.phase == :held and times_laid == 25
}
