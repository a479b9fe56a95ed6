// The proof that another bag never weakens a cap. None of this runs.
part of valley

// Another bag on a cap never lets it bear less, even once that bag has pushed water off it.
pub proof fn another_bag_never_weakens(before: Valley, after: Valley, outlet: Outlet) {
  require has_one_more_bag(before, after, outlet)
  claim after.seal_strength(outlet) >= before.seal_strength(outlet)
  claim not (after.uplift(outlet) > before.uplift(outlet))

  prove every column in outlet.column - 4..=outlet.column + 4 {
    after.surface.full_depth(column, after.bags) >= before.surface.full_depth(column, before.bags)
  } by {
    keeps_full_depth(before, after, outlet, column)
  }

  spec was = before.surface.pool_depth(outlet, before.bags)
  spec now = after.surface.pool_depth(outlet, after.bags)
  prove not (now < was)
  deeper_leaves_less(before.seepage.head_under(outlet), was, now)
}

proof fn keeps_full_depth(before: Valley, after: Valley, outlet: Outlet, column: layout.Column) {
  require has_one_more_bag(before, after, outlet), (column - outlet.column).abs() <= 4
  claim after.surface.full_depth(column, after.bags)
    >= before.surface.full_depth(column, before.bags)

  prove top(after, column - 3) >= top(before, column - 3)
  prove top(after, column + 3) >= top(before, column + 3)
  prove top(after, column) >= top(before, column)
  prove top(before, column) >= before.surface.depths[column]
  prove top(after, column) >= after.surface.depths[column]
}

// The rest of this file defines the words that the claims use.

// The cap is one bag taller, and nothing within two places of it is lower than it was. The only
// water that may have gone is what lay on the cap, no higher than what's on each side of it.
spec fn has_one_more_bag(before: Valley, after: Valley, outlet: Outlet) -> Bool {
  is_laid = every slot, was in before.bags.stacks {
    after.bags.stacks[slot] == was + (if slot == outlet.slot() { 1 } else { 0 })
  }

  is_only_displaced = every column in outlet.column - 7..=outlet.column + 7 {
    was = top(before, column)
    lay_still = was <= top(before, column - 3) and was <= top(before, column + 3)
    top(after, column) >= was
      and (after.surface.depths[column] >= before.surface.depths[column]
        or (column / 3 == outlet.slot() and lay_still))
  }

  is_laid
    and is_only_displaced
    and identical(after, Valley { ..before, bags: after.bags, surface: after.surface })
}

// How high a column's bags and water stand above the land.
spec fn top(world: Valley, column: layout.Column) -> F64 {
  F64(world.bags.stacks[column / 3]) * 1.75 + world.surface.depths[column]
}
