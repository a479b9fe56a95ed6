import ../playing { build_rings, is_decided, lay_stack, run_for, run_until }

test "the second flood tops the bank, unless there's a bag on the crest" {
  set_time_limit(120s)
  has_bag = each(false, true)
  var valley = Valley(1, 2)
  build_rings(edit valley, [6, 5, 4, 2])
  if has_bag { valley.bags.lay(17) }
  run_until(edit valley, is_decided)
  expect valley.phase == (if has_bag { :held } else { :collapsing(:overtopped) })
}

test "the last flood tops a crest that has only one bag on it" {
  set_time_limit(120s)
  var valley = Valley(5, 3)
  build_rings(edit valley, [6, 5, 4, 2])
  valley.bags.lay(17)
  run_until(edit valley, is_decided)
  expect valley.phase == :collapsing(:overtopped)
}

test "a crest that's left alone is cut just when the flood is higher than its tallest stack" {
  set_time_limit(240s)
  (number, stacks) = (each(1, 2, 3), [each(0..3), each(0..3), each(0..3)])
  var valley = Valley(1, number)
  for at, height in stacks { lay_stack(edit valley, 16 + at, height) }
  while valley.phase is :flooding { step_above_ground(edit valley) }
  is_too_low = stacks.all(height => 18.0 + F64(height) * 1.75 < valley.flood.crest())
  expect valley.phase == (if is_too_low { :collapsing(:overtopped) } else { :held })
}

test "how soon the last flood cuts a low crest depends on where its bags lie" {
  set_time_limit(120s)
  (stacks, seconds) =
    each(([0, 0, 0], "24.8"), ([0, 0, 1], "61.3"), ([1, 1, 1], "62.8"), ([1, 0, 1], "68.6"))
  var valley = Valley(1, 3)
  for at, height in stacks { lay_stack(edit valley, 16 + at, height) }
  while valley.phase is :flooding { step_above_ground(edit valley) }
  expect valley.phase == :collapsing(:overtopped) and valley.flood.seconds.to_fixed(1) == seconds
  expect valley.river_level > valley.crest_top()
}

type CrestSlot = Int where 16 <= it <= 18
type CrestMove = lay(CrestSlot) | take_back(CrestSlot)

test "however bags are moved on a crest that stays high enough, there's no alarm and no cut" (
  is_last_flood: Bool,
  tallest: CrestSlot,
  moves: [CrestMove; 8],
) {
  set_time_limit(240s)
  (number, needed) = if is_last_flood { (3, 2) } else { (2, 1) }
  var valley = Valley(1, number), steps = 0
  lay_stack(edit valley, tallest, needed)
  while valley.phase is :flooding {
    if steps % 30 == 0 {
      match moves[steps / 30 % 8] {
        :lay(slot) => valley.bags.lay(slot)
        :take_back(slot) => if slot != tallest or valley.bags.stacks[slot] > needed {
          valley.bags.take_back(slot)
        }
      }
    }

    step_above_ground(edit valley)
    steps += 1
    expect not valley.is_spilling()
  }

  expect valley.phase == :held
}

test "the crest bears some spill, then slumps while the river stays up, and then the river ebbs" {
  set_time_limit(120s)
  var valley = Valley(1, 3), spilled = 0.0
  while valley.phase is :flooding {
    expect spilled <= 25.0
    valley.step()
    spilled += valley.spill() / 60.0
  }

  expect spilled > 25.0 and valley.surface.land[52] == 18.0
  run_for(edit valley, 13)
  expect valley.surface.land[52] < 13.0 and valley.river_level == valley.flood.level()
  run_for(edit valley, 35)
  expect valley.phase == :lost(:overtopped) and valley.river_level == 1.0
}
