import ./digging { dig, with_bursts }

fn lengths(ground: Sand) -> List<Int> { Outlet.all.map(outlet => tunnel(ground, outlet).size) }

test "a throat that burst is no part of any tunnel" {
  expect lengths(with_bursts(Outlet.all)) == [0, 0, 0, 0]
}

test "tunnels that have met each keep their own cells" {
  var ground = with_bursts([:toe, :post])
  dig(edit ground, (85, 0), (90, 0))
  dig(edit ground, (103, 0), (91, 0))
  expect lengths(ground) == [5, 12, 0, 0]
}

test "a throat that was dug out belongs to the tunnel that dug it, as does all that's past it" {
  var ground = with_bursts([:molehill])
  dig(edit ground, (121, 0), (100, 0))
  expect ground.has_burst(:post) and lengths(ground) == [0, 0, 21, 0]
}
