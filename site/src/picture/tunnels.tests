import ../valley { Valley }

test "every hollow cell is lit, and nothing is lit far from one" {
  var world = Valley(1, 1)
  for _ in 0..1500 { world.step() }
  lit = stretches(world.ground).filter(stretch => stretch.reach >= 7)
  hollows = List.filled_by(cell_count, cell => cell).filter(cell => world.ground.is_open(cell))

  expect lit.size == hollows.size and lit.size > 20
  expect hollows.all(cell => lit.any(stretch => (stretch.from - center_of(cell)).length() < 0.9))
  expect lit.all(stretch => hollows.any(cell => (stretch.to - center_of(cell)).length() < 0.9))
}
