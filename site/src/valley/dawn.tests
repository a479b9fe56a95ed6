import ../playing { build_rings, run_until }
import ../report { Report }

test "the next flood finds the ground and the bags as they were, and the water and strain gone" {
  set_time_limit(120s)
  var valley = Valley(1, 2)
  build_rings(edit valley, [6, 5, 4, 2])
  valley.bags.lay(Outlet.stump.slot())
  run_until(edit valley, now => now.is_spilling())
  _ = valley.boils[3].bear(9.0, 1.0, 2.0)
  end_flood(edit valley)
  expect valley.phase == :held
  expect valley.crest_wear.spilled > 0.0 and valley.crest_wear.spill_seconds > 0.0
  expect valley.surface.depths[85] > 1.0 and valley.strain(:stump) > 0.5
  expect valley.ground.grains_in_water() > 0 and valley.ground.heaps[0] > 0

  var morning = copy valley
  morning.begin_next_flood()
  expect morning.ground == valley.ground and morning.bags == valley.bags
  expect morning.flood == Flood { number: 3 } and morning.river_level == 1.0
  expect morning.surface.depths[layout.crest_start..].all(depth => depth == 0.0)
  expect (morning.crest_wear.spilled, morning.crest_wear.spill_seconds) == (0.0, 0.0)
  expect Report(morning).boils.all(card => card.condition is :quiet | :capped)
}
