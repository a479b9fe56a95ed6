// What happens at the outlets. An open one brings up grains, and one that's sealed by a cap or by
// whole clay strains until that gives way.
part of valley

pub fn Valley.is_running(self, outlet: Outlet) -> Bool {
  @ground.has_burst(outlet) and @bags.cap(outlet) == 0
}

fn Valley.work_outlets(edit self) {
  claim identical(self, Valley {
    ..old self,
    bags: @bags,
    ground: @ground,
    boils: @boils,
    seepage: @seepage,
  })

  claim @seepage.flows_as(old @seepage)
  claim is_only_cracked(old @ground, @ground)
  claim are_seals_kept(old self, @bags, @ground, @seepage.heads)
  claim every outlet: Outlet {
    is_cast_up(old @ground, @ground, outlet, @seepage.outflow(outlet) > 0.0)
  }

  claim every cell in 0..cell_count {
    @ground.carried[cell] == (old @ground).carried[cell]
      or any outlet: Outlet { outlet.throat() == cell }
  }

  for at, outlet in Outlet.all {
    invariant every other: Outlet { Int(other) < at or is_sealed_alike(old self, self, other) }
    invariant are_seals_kept(old self, @bags, @ground, @seepage.heads)
    invariant every other: Outlet {
      is_cast_up(old @ground, @ground, other, Int(other) < at and @seepage.outflow(other) > 0.0)
    }

    // A cap that's torn elsewhere is too far away to change this one's pool.
    prove outweighs_pool(@seepage.head_under(outlet), @surface, @bags, outlet)
      == outweighs_pool(@seepage.head_under(outlet), @surface, old @bags, outlet)
    @work_outlet(outlet)
  }
}

// A running outlet brings up a grain, and a sealed one strains against its seal.
fn Valley.work_outlet(edit self, outlet: Outlet) {
  claim identical(self, Valley {
    ..old self,
    bags: @bags,
    ground: @ground,
    boils: @boils,
    seepage: @seepage,
  })

  claim @seepage.flows_as(old @seepage)
  claim is_only_cracked(old @ground, @ground)
  claim every other: Outlet {
    is_cast_up(old @ground, @ground, other, other == outlet and @seepage.outflow(outlet) > 0.0)
  }

  claim every cell in 0..cell_count {
    @ground.carried[cell] == (old @ground).carried[cell] or outlet.throat() == cell
  }

  claim are_seals_kept(old self, @bags, @ground, @seepage.heads)
  claim every other: Outlet { other == outlet or is_sealed_alike(old self, self, other) }

  has_cast = @seepage.outflow(outlet) > 0.0 and @ground.cast_up(outlet)
  @boils[Int(outlet)].watch(
    if has_cast { 1.0 } else { 0.0 },
    @seepage.outflow(outlet),
    turn_seconds,
  )

  load = if @is_running(outlet) { 0.0 } else { @uplift(outlet) }
  if @boils[Int(outlet)].bear(load, @seal_strength(outlet), turn_seconds) {
    @bags.tear(outlet.slot())
    @ground.burst(outlet)
    @seepage.note_changed_paths()
  }
}

// The head under an outlet, less the water that helps to hold it down.
pub fn Valley.uplift(self, outlet: Outlet) -> F64 {
  claim if result > @seal_strength(outlet) { is_overloaded(self, @seepage.heads, outlet) }

  (head, depth) = (@seepage.head_under(outlet), @surface.pool_depth(outlet, @bags))
  prove every column in outlet.column - 4..=outlet.column + 4 {
    if @bags.cap(outlet) > 0 and head - depth > 0.0 {
      head - @surface.full_depth(column, @bags) >= head - depth
    }
  } by {
    deeper_leaves_less(head, @surface.full_depth(column, @bags), depth)
  }

  proof deeper_leaves_less(head, @surface.depths[outlet.column], depth)
  head - depth
}

// A running outlet has no seal to strain, though a cap that's put straight back takes up where the
// last one left off.
pub fn Valley.strain(self, outlet: Outlet) -> F64 {
  if @is_running(outlet) { 0.0 } else { @boils[Int(outlet)].strain }
}

pub fn Valley.seal_strength(self, outlet: Outlet) -> F64 {
  clay = if @ground.has_burst(outlet) { 0.0 } else { @boils[Int(outlet)].strength }
  max(clay, cap_strength(@bags.cap(outlet)))
}

// Rounding never makes deeper water leave more of the head to bear.
proof fn deeper_leaves_less(head: F64, shallow: F64, deep: F64) {
  claim if shallow <= deep and head - deep > 0.0 { head - shallow >= head - deep }
  claim if not (deep < shallow) { not (head - deep > head - shallow) }
}

// The rest of this file defines the words that the claims use.

// The only stack that changes is an overloaded cap, which is torn whole and leaves its outlet open.
// An outlet only opens if it's overloaded, or if a tunnel has dug out its throat.
spec fn are_seals_kept(before: Valley, stock: Bags, ground: Sand, heads: [F64]) -> Bool {
  require heads.size == cell_count

  are_bags_kept = every slot, was in before.bags.stacks {
    stock.stacks[slot] == was
      or (stock.stacks[slot] == 0 and any outlet: Outlet {
        outlet.slot() == slot and is_overloaded(before, heads, outlet) and ground.has_burst(outlet)
      })
  }

  is_clay_kept = every outlet: Outlet {
    if ground.has_burst(outlet) and not before.ground.has_burst(outlet) {
      is_overloaded(before, heads, outlet)
        or ground.missing[outlet.throat()] == sand.grains_per_cell
    }
  }

  stock.pile == before.bags.pile and are_bags_kept and is_clay_kept
}

// The head, less the water that stands on the outlet, is too much for both its cap and its clay.
// A cap also has the help of the whole pool that it stands in.
spec fn is_overloaded(before: Valley, heads: [F64], outlet: Outlet) -> Bool {
  require heads.size == cell_count

  load = heads[outlet.throat()] - before.surface.depths[outlet.column]
  cap = before.bags.stacks[outlet.slot()]
  load > cap_strength(cap)
    and (cap == 0 or outweighs_pool(heads[outlet.throat()], before.surface, before.bags, outlet))
    and (before.ground.has_burst(outlet) or load > before.boils[Int(outlet)].strength)
}

spec fn outweighs_pool(head: F64, water: Surface, stock: Bags, outlet: Outlet) -> Bool {
  opaque

  every column in outlet.column - 4..=outlet.column + 4 {
    head - water.full_depth(column, stock) > cap_strength(stock.stacks[outlet.slot()])
  }
}

spec fn is_sealed_alike(before: Valley, after: Valley, outlet: Outlet) -> Bool {
  are_bags_alike = every slot in outlet.slot() - 2..=outlet.slot() + 2 {
    after.bags.stacks[slot] == before.bags.stacks[slot]
  }

  are_bags_alike
    and after.ground.has_burst(outlet) == before.ground.has_burst(outlet)
    and identical(after.boils[Int(outlet)], before.boils[Int(outlet)])
}

// Cells may have opened, but none has closed or lost a grain.
spec fn is_only_cracked(before: Sand, after: Sand) -> Bool {
  identical(after.soil, before.soil)
    and after.missing == before.missing
    and every cell in 0..cell_count {
      before.reach[cell] is none or after.reach[cell] == before.reach[cell]
    }
}

spec fn is_cast_up(before: Sand, after: Sand, outlet: Outlet, is_rising: Bool) -> Bool {
  if is_rising and before.carried[outlet.throat()] is not none {
    return gain(before, after, outlet) == 1
  }

  gain(before, after, outlet) == 0
    and after.carried[outlet.throat()] == before.carried[outlet.throat()]
}
