test "bags stand on the crest and in the field, but not in the river, on a slope or in the yard" {
  var bags = Bags()
  for slot in 0..slot_count { bags.lay(slot) }
  stacked = List.filled_by(slot_count, slot => slot).filter(slot => bags.stacks[slot] == 1)
  expect stacked[..5] == [16, 17, 18, 26, 27] and stacked.last() == 48
  expect bags.pile == 10
}

test "a lopsided ring is evened up with one bag" {
  var bags = Bags()
  bags.lay(26)
  expect bags.ring_height(:toe) == 0
  bags.raise_ring(:toe)
  expect bags.stacks[26..=30] == [1, 0, 0, 0, 1] and bags.pile == 34
}

test "rings stop at six courses, and the last bag isn't spent on half of one" {
  var bags = Bags()
  bags.lay(16)
  for outlet in Outlet.all {
    for _ in 0..9 { bags.raise_ring(outlet) }
  }

  expect Outlet.all.map(outlet => bags.ring_height(outlet)) == [6, 6, 5, 0]
  expect bags.pile == 1
}

test "a torn bag can't be taken back" {
  var bags = Bags()
  bags.lay(28)
  bags.tear(28)
  bags.take_back(28)
  expect bags.pile == 35
}

test "up to five lost bags are replaced, buried ones first" {
  (buried, torn, left) =
    each((0, 0, (0, 0)), (0, 6, (0, 1)), (1, 3, (0, 0)), (3, 4, (0, 2)), (7, 2, (2, 2)))
  var bags = Bags()
  for _ in 0..buried { bags.bury() }
  for _ in 0..torn { bags.lay(28) }
  bags.tear(28)
  bags.replace_lost()
  expect (bags.buried, bags.torn) == left and bags.pile == 36 - left.0 - left.1
}
