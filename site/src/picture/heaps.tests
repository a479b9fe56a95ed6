import ../playing { build_ring, lay_stack }

// The grains that are drawn from one column up to another, going by their area.
pub fn grains_in(heaps: Heaps, from: Int, to: Int) -> F32 {
  ((heaps.tops[from..to].sum() - heaps.beds[from..to].sum()) / 0.13).round()
}

// The stacks run from two places before the fence post to two after it.
fn at_the_post(stacks: [Int; 5], grains: Int) -> Heaps {
  var world = Valley(1, 1)
  for at, height in stacks { lay_stack(edit world, 32 + at, height) }
  Heaps(world, [0, grains, 0, 0])
}

test "a heap with no ring is a low cone on its outlet" {
  heaps = at_the_post([0, 0, 0, 0, 0], 500)
  expect 4.5 < heaps.height(:post) < 5.5 and grains_in(heaps, 89, 118) == 500
  expect (grains_in(heaps, 89, 103) - grains_in(heaps, 104, 118)).abs() < 15
}

test "a heap stays in a ring until that's full to the brim, and then spreads outside" {
  set_time_limit(120s)
  courses = each(1..=6)
  (stacks, first, last) =
    each(([courses, 0, 0, 0, courses], 99, 107), ([0, courses, 2, courses, 0], 102, 104))
  var has_spread = false
  for grains in 0..1500 by 50 {
    heaps = at_the_post(stacks, grains)
    has_spread = grains_in(heaps, first, last + 1) < F32(grains)
    expect grains_in(heaps, 0, 180) == F32(grains)
    if has_spread {
      expect heaps.tops[first..=last].all(top => top > F32(courses) * 1.75)
    }
  }

  expect has_spread
}

test "a lopsided ring spills over its lower wall alone" {
  heaps = at_the_post([6, 0, 0, 0, 1], 400)
  expect grains_in(heaps, 0, 99) == 0 and grains_in(heaps, 111, 180) > 0
}

test "a heap doesn't poke through its neighbor's ring" {
  var world = Valley(1, 1)
  build_ring(edit world, :post, 4)
  heaps = Heaps(world, [0, 0, 1200, 0])
  expect grains_in(heaps, 0, 111) == 0 and grains_in(heaps, 111, 112) > 0
}
