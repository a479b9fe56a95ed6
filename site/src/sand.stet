// The buried sand, and the account of every grain that has left it. Other modules choose which
// moves to try, but can only make them through these methods, so the rules here hold whatever they
// do.
import ./layout { Cell, Outlet, are_adjacent, cell_count, outlet_count, squared_gap_to_river }

pub const grains_per_cell = 3

pub type Missing = Int where 0 <= it <= grains_per_cell

// Water pressure is measured as head, the height to which it would lift water. Sand's `grip` is the
// least drop in head, from one cell to the next, that pulls a grain loose.
pub type Soil = sand(grip: F64) | clay

// A grain in the water. `number` says how many were carried off before it, and `came_from` is the
// cell that lost it.
pub data Grain { number: Int, came_from: Cell }

// A cell is open if it has a `reach`, which is how far along the tunnels it was from an outlet when
// it opened. An open cell has room for one grain to pass at a time. `lifted` and `put_back` count
// the grains that have ever left the ground, and those that have gone back in.
pub type Sand {
  pub readonly soil: List<Soil>,
  pub readonly missing: List<Missing>,
  pub readonly reach: List<Int?>,
  pub readonly carried: List<Grain?>,
  pub readonly heaps: List<Int>,
  pub readonly lifted: Int = 0,
  pub readonly put_back: Int = 0,
}
  where soil.size == cell_count
    and missing.size == cell_count
    and reach.size == cell_count
    and carried.size == cell_count
    and heaps.size == outlet_count
  // Every grain that's missing from underground is in the water or at an outlet.
  claim @missing.sum() == @carried.count(grain => grain is not none) + @heaps.sum()
  claim @missing.sum() == @lifted - @put_back
  claim every heap in @heaps { heap >= 0 }
  // No grain is ever inside solid ground, and clay never wears away.
  claim every cell in 0..cell_count { @carried[cell] is none or @reach[cell] is not none }
  claim every cell in 0..cell_count { @soil[cell] is :sand(_) or @missing[cell] == 0 }
  // There are no sealed caves: each open cell is an outlet's throat, or has lost all of its grains
  // and is next to an open cell that's nearer to one.
  claim every cell in 0..cell_count {
    if @reach[cell] is some(steps) {
      (steps == 0 and is_throat(cell))
        or (steps > 0 and @missing[cell] == grains_per_cell and leads_out(@reach, cell, steps))
    }
  }

spec fn is_throat(cell: Cell) -> Bool {
  any outlet: Outlet { outlet.throat() == cell }
}

spec fn leads_out(reach: [Int?], cell: Cell, steps: Int) -> Bool {
  any next in 0..cell_count {
    are_adjacent(cell, next) and reach.get(next) == some(some(steps - 1))
  }
}

pub fn Sand.new(take soil: List<Soil>) -> Sand {
  require soil.size == cell_count
  claim result.lifted == 0 and result.put_back == 0 and result.reach.all(steps => steps is none)
  claim identical(result.soil, old soil)

  Sand {
    soil,
    missing: List.filled(cell_count, 0),
    reach: List.filled(cell_count, none),
    carried: List.filled(cell_count, none),
    heaps: List.filled(outlet_count, 0),
  }
}

pub fn Sand.is_open(self, cell: Cell) -> Bool { @reach[cell] is not none }

pub fn Sand.has_room(self, cell: Cell) -> Bool { @is_open(cell) and @carried[cell] is none }

pub fn Sand.has_burst(self, outlet: Outlet) -> Bool { @is_open(outlet.throat()) }

pub fn Sand.reach_of(self, cell: Cell) -> Int { @reach[cell] else panic("the cell is open") }

// The next cell toward an outlet. Solid ground has none, and nor has a throat that burst.
pub fn Sand.way_out(self, cell: Cell) -> Cell? {
  claim (result is none) == (@reach[cell] is none or @reach[cell] == 0)
  claim if result is some(next) {
    are_adjacent(cell, next) and @reach[cell] is some(steps) and @reach[next] == steps - 1
  }

  // Of several, it's the first of those to the left, to the right, above and below.
  claim if result is some(next) {
    every other in 0..cell_count {
      if are_adjacent(cell, other) and @reach[other] == @reach[next] {
        turn(cell, next) <= turn(cell, other)
      }
    }
  }

  steps = try @reach[cell]
  for side in layout.Side.all {
    if layout.neighbor(cell, side) is some(next) and @reach[next] == steps - 1 { return next }
  }

  none
}

spec fn turn(cell: Cell, next: Cell) -> Int {
  if (next - cell).abs() == layout.rows {
    if next < cell { 0 } else { 1 }
  } else if next < cell {
    2
  } else {
    3
  }
}

pub fn Sand.grains_in_water(self) -> Int { @carried.count(grain => grain is not none) }

// The open cell that's nearest to the riverbed, whatever soil lies between.
pub fn Sand.nearest_to_river(self) -> Cell? {
  claim match result {
    none => every cell in 0..cell_count { @reach[cell] is none }
    some(nearest) => @reach[nearest] is not none and every cell in 0..cell_count {
      @reach[cell] is none or squared_gap_to_river(nearest) <= squared_gap_to_river(cell)
    }
  }

  var nearest: Cell? = none
  for cell in 0..cell_count {
    if not @is_open(cell) { continue }
    if squared_gap_to_river(cell) <= squared_gap_to_river(nearest else cell) { nearest = cell }
  }

  nearest
}

// Cracks the clay at an outlet, which gives the sand beside its throat somewhere to go.
pub fn Sand.burst(edit self, outlet: Outlet) {
  claim @reach[outlet.throat()] == (old @reach[outlet.throat()] else 0)
  claim every other in 0..cell_count {
    other == outlet.throat() or @reach[other] == (old @reach)[other]
  }

  claim identical(self, Sand { ..old self, reach: @reach })

  if not @has_burst(outlet) { @reach[outlet.throat()] = 0 }
}

// Tries to pull one grain out of the cell `from`, into the water in `to`.
pub fn Sand.lift(edit self, from: Cell, to: Cell, heads: [F64]) -> Bool {
  require heads.size == cell_count
  spec is_strong = (old @soil)[from] is :sand(grip) and heads[from] - heads[to] >= grip
  spec has_grain = old @reach[from] is none and old @missing[from] < grains_per_cell
  spec has_space =
    are_adjacent(from, to) and old @reach[to] is not none and old @carried[to] is none

  // A grain is carried off just when the flow is strong enough and there's space to receive it.
  claim result == (is_strong and has_grain and has_space)
  claim result or identical(self, old self)
  claim if result {
    @missing[from] == old @missing[from] + 1
      and @carried[to] == Grain { number: old @lifted, came_from: from }
      and (@reach[from] is not none) == (@missing[from] == grains_per_cell)
  }

  claim every other in 0..cell_count { other == from or @missing[other] == (old @missing)[other] }
  claim every other in 0..cell_count { other == from or @reach[other] == (old @reach)[other] }
  claim every other in 0..cell_count { other == to or @carried[other] == (old @carried)[other] }
  claim @heaps == old @heaps and identical(@soil, old @soil)

  :sand(needed) = @soil[from] else return false
  steps = @reach[to] else return false
  if @is_open(from) or @missing[from] == grains_per_cell { return false }
  if not (are_adjacent(from, to) and @has_room(to)) { return false }
  if not (heads[from] - heads[to] >= needed) { return false }

  @carried[to] = Grain { number: @lifted, came_from: from }
  @missing[from] += 1
  @lifted += 1
  if @missing[from] == grains_per_cell { @reach[from] = steps + 1 }
  true
}

// Tries to move the grain in `from` one cell downstream.
pub fn Sand.drift(edit self, from: Cell, to: Cell, heads: [F64]) -> Bool {
  require heads.size == cell_count
  spec is_downstream = are_adjacent(from, to) and heads[to] < heads[from]
  spec has_space = old @reach[to] is not none and old @carried[to] is none

  claim result == (is_downstream and old @carried[from] is not none and has_space)
  claim if result {
    @carried[from] is none and @carried[to] == old @carried[from]
  }

  claim every other in 0..cell_count {
    other == from or other == to or @carried[other] == (old @carried)[other]
  }

  claim result or identical(self, old self)
  claim identical(self, Sand { ..old self, carried: @carried })

  grain = @carried[from] else return false
  if not (are_adjacent(from, to) and @has_room(to) and heads[to] < heads[from]) { return false }

  @carried[to] = grain
  @carried[from] = none
  true
}

// Brings the grain in an outlet's throat, if there is one, up to that outlet's heap.
pub fn Sand.cast_up(edit self, outlet: Outlet) -> Bool {
  claim result == (old @carried[outlet.throat()] is not none)
  claim @heaps[Int(outlet)] == old @heaps[Int(outlet)] + (if result { 1 } else { 0 })
  claim every other: Outlet {
    other == outlet or @heaps[Int(other)] == (old @heaps)[Int(other)]
  }

  claim @carried[outlet.throat()] is none
  claim every other in 0..cell_count {
    other == outlet.throat() or @carried[other] == (old @carried)[other]
  }

  claim identical(self, Sand { ..old self, carried: @carried, heaps: @heaps })

  if @carried[outlet.throat()] is none { return false }

  @carried[outlet.throat()] = none
  @heaps[Int(outlet)] += 1
  true
}

fn Sand.grains_needed(self, cell: Cell) -> Int {
  grains_per_cell - (if @carried[cell] is none { 0 } else { 1 })
}

// Only a tunnel's ends can be filled without cutting a hollow off.
pub fn Sand.is_end(self, cell: Cell) -> Bool {
  claim result == is_dead_end(self, cell)

  @way_out(cell) is not none and layout.neighbors(cell).all(next => @way_out(next) != cell)
}

pub fn Sand.can_refill(self, cell: Cell) -> Bool {
  claim result == (is_dead_end(self, cell) and has_grains_for(self, cell))

  @is_end(cell) and @heaps.sum() >= @grains_needed(cell)
}

// Tries to make a hollow ordinary sand again. A grain that's adrift in it settles there, and the
// rest come from the outlet's own heap, and then from the others, nearest the bank first.
pub fn Sand.refill(edit self, cell: Cell, outlet: Outlet) -> Bool {
  claim result == (is_dead_end(old self, cell) and has_grains_for(old self, cell))
  claim result or identical(self, old self)
  claim if result { is_whole(self, cell) and @put_back == old @put_back + 3 }
  claim every other in 0..cell_count { other == cell or is_untouched(old self, self, other) }
  claim every other in 0..cell_count {
    other == cell or @way_out(other) == (old self).way_out(other)
  }

  claim is_drawn_in_order(old @heaps, @heaps, outlet)
  claim @lifted == old @lifted and identical(@soil, old @soil)

  if not @can_refill(cell) { return false }

  var needed = @grains_needed(cell)
  for source in [outlet, :toe, :post, :molehill, :stump] {
    taken = min(needed, @heaps[Int(source)])
    @heaps[Int(source)] -= taken
    needed -= taken
  }

  (@missing[cell], @reach[cell], @carried[cell]) = (0, none, none)
  @put_back += grains_per_cell
  true
}

// A hollow that isn't a throat that burst, and isn't any other hollow's way out.
pub spec fn is_dead_end(ground: Sand, cell: Cell) -> Bool {
  (ground.reach[cell] is some(steps) and steps > 0)
    and every other in 0..cell_count { ground.way_out(other) != cell }
}

pub spec fn has_grains_for(ground: Sand, cell: Cell) -> Bool {
  ground.heaps.sum() >= (if ground.carried[cell] is none { 3 } else { 2 })
}

pub spec fn is_whole(ground: Sand, cell: Cell) -> Bool {
  ground.missing[cell] == 0 and ground.reach[cell] is none and ground.carried[cell] is none
}

pub spec fn is_untouched(before: Sand, after: Sand, cell: Cell) -> Bool {
  after.missing[cell] == before.missing[cell]
    and after.reach[cell] == before.reach[cell]
    and after.carried[cell] == before.carried[cell]
}

// No heap grows, and another outlet's only shrinks once this one's has gone, and so have all that
// are nearer the bank.
pub spec fn is_drawn_in_order(before: [Int], after: [Int], outlet: Outlet) -> Bool {
  require before.size == outlet_count, after.size == outlet_count

  every at in 0..outlet_count {
    after[at] <= before[at]
      and if after[at] < before[at] and at != Int(outlet) {
        after[Int(outlet)] == 0 and every nearer in 0..at { after[nearer] == 0 }
      }
  }
}
