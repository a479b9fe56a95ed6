import ../digging
import ../filling
import ../playing { run_for }
import ../valley { Valley }

test "the picture has a place for every missing grain, on the move or in a heap" {
  var world = Valley(1, 1), shown = Grains(world.ground)
  for _ in 0..200 {
    for _ in 0..6 { world.step() }
    shown.follow(world.ground, 0.1)
    piled = Heaps(world, shown.landed())
    expect F32(shown.places(piled).size) + heaps.grains_in(piled, 0, 180)
      == F32(world.ground.missing.sum())
  }

  expect shown.swimming.size > 0 and shown.spouts.size > 0 and shown.landed()[0] > 0
}

test "a picture that starts from old damage has its grains in place, and throws none up again" {
  var world = Valley(1, 1)
  run_for(edit world, 20)
  var shown = Grains(world.ground)
  shown.follow(world.ground, 0)
  expect shown.spouts.is_empty()
    and shown.landed() == world.ground.heaps
    and shown.swimming.size > 0
  for cell, carried in world.ground.carried {
    grain = carried else continue
    expect shown.swimming.get(grain.number) is some(at) and (at - center_of(cell)).length() < 0.3
  }
}

test "a Fill takes its grains out of the picture at once, even those that are still in the air" {
  var ground = digging.with_bursts([:toe]), shown = Grains(ground)
  digging.dig(edit ground, (85, 0), (64, 0))
  shown.follow(ground, 0)
  expect shown.spouts.size == 63

  expect filling.fill(edit ground, :toe)
  shown.follow(ground, 0)
  expect shown.spouts.size == 3 and shown.landed() == [0, 0, 0, 0]
}
