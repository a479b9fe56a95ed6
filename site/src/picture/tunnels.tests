import ../digging { dig, with_bursts }
import ../playing { run_for }
import ../valley { Valley }

test "every hollow cell is lit, and nothing is lit far from one" {
  var world = Valley(1, 1)
  run_for(edit world, 25)
  lit = stretches(world.ground).filter(stretch => stretch.reach >= 7)
  hollows = List.filled_by(cell_count, cell => cell).filter(cell => world.ground.is_open(cell))

  expect lit.size == hollows.size and lit.size > 20
  expect hollows.all(cell => lit.any(stretch => (stretch.from - center_of(cell)).length() < 0.9))
  expect lit.all(stretch => hollows.any(cell => (stretch.to - center_of(cell)).length() < 0.9))
}

test "tunnels that have met are drawn joined" {
  var ground = with_bursts([:toe, :post])
  dig(edit ground, (103, 0), (86, 0))

  meeting = bend(ground, Outlet.toe.throat())
  expect stretches(ground)
    .any(stretch => stretch.color == color_of(:post) and stretch.to == meeting)
}
