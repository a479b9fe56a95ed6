// When a tunnel can be filled, and what that costs. filling.stet chooses the cells.
part of valley

fn Valley.can_bury_bag(self) -> Bool { @is_between_floods() and @bags.pile > 0 }

// A press and a click both fill first, and only pay if they filled something.
fn Valley.pay_for_filling(edit self) {
  @bags.bury()
  @seepage.note_changed_paths()
}

pub fn Valley.can_fill(self, outlet: Outlet) -> Bool {
  @can_bury_bag() and filling.can_fill(@ground, outlet)
}

// One press of Fill. Returns false if it did nothing.
pub fn Valley.fill(edit self, outlet: Outlet) -> Bool {
  claim result
    == (is_night_shift(old self)
      and old @bags.pile > 0
      and filling.is_fillable(old @ground, outlet))
  claim result or identical(self, old self)
  claim if result {
    filling.is_filled(old @ground, @ground, outlet)
      and @ground.put_back > old @ground.put_back
      and @bags.pile == old @bags.pile - 1
      and @bags.buried == old @bags.buried + 1
      and @bags.stacks == old @bags.stacks
  }

  claim tracing.keeps_outlets(old @ground, @ground)
  claim identical(self, Valley { ..old self, bags: @bags, ground: @ground, seepage: @seepage })

  has_worked = @can_bury_bag() and filling.fill(edit @ground, outlet)
  if has_worked { @pay_for_filling() }
  has_worked
}

// The cell that a click would fill around. Tunnels can only be clicked when Fill works.
pub fn Valley.spot_at(self, at: Point) -> Cell? {
  claim (result is not none) == (is_night_shift(self) and pointing.is_on_tunnel(@ground, at))
  claim if result is some(cell) { pointing.is_spot(@ground, at, cell) }

  if @is_between_floods() { pointing.spot_at(@ground, at) } else { none }
}

// One click on a tunnel. Returns false if it did nothing.
pub fn Valley.fill_near(edit self, spot: Cell) -> Bool {
  require @is_between_floods(), @ground.is_open(spot)
  claim result or identical(self, old self)
  claim result == filling.has_filled(old @ground, @ground)
  claim tracing.digger_of(old @ground, spot) is some(outlet)
    and result == (old @bags.pile > 0 and filling.is_fillable_near(old @ground, outlet, spot))
    and (not result or filling.is_filled_near(old @ground, @ground, outlet, spot))
  claim @bags.buried == old @bags.buried + (if result { 1 } else { 0 })
  claim @bags.stacks == old @bags.stacks and @bags.torn == old @bags.torn
  claim tracing.keeps_outlets(old @ground, @ground)
  claim identical(self, Valley { ..old self, bags: @bags, ground: @ground, seepage: @seepage })

  has_worked = @can_bury_bag() and filling.fill_near(edit @ground, spot)
  if has_worked { @pay_for_filling() }
  has_worked
}
