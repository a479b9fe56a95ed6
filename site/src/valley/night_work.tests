test "the heads keep up with a Fill, which a cap doesn't stop" {
  var valley = with_tunnel_to(40, 6)
  valley.ground.burst(:stump)
  valley.bags.lay(Outlet.toe.slot())
  end_flood(edit valley)
  run_checked_turn(edit valley)
  expect valley.fill(:toe) and valley.bags.cap(:toe) == 1
  run_checked_turn(edit valley)
}
