// Traces each hollow back to the outlet that its tunnel began at. The light, the cards and Fill all
// go by this.
import ./layout { Cell, Outlet, cell_count }
import ./sand { Sand }

// The open cells, from the outlets inward.
pub fn hollows(ground: Sand) -> List<Cell> {
  claim every cell: Cell { result.has(cell) == ground.is_open(cell) }
  claim every i, a in result {
    every j, b in result {
      if i < j { a != b and depth(ground, a) <= depth(ground, b) }
    }
  }

  var open = List<Cell>()
  for cell in 0..cell_count {
    invariant every other: Cell { open.has(other) == (other < cell and ground.is_open(other)) }
    invariant every i, a in open {
      every j, b in open { i == j or a != b }
    }

    if ground.is_open(cell) { open.push(cell) }
  }

  open.sorted_by(cell => ground.reach_of(cell))
}

// The outlet that each open cell's tunnel began at.
pub fn diggers(ground: Sand) -> Map<Cell, Outlet> {
  claim every cell: Cell { result.get(cell) == digger_of(ground, cell) }

  var found = Map<Cell, Outlet>()
  for cell in hollows(ground) {
    digger = match ground.way_out(cell) {
      some(next) => found.get(next)
      none => Outlet.all.first_where(outlet => outlet.throat() == cell)
    }

    found[cell] = digger else panic("a cell comes after its way out, or is a throat")
  }

  found
}

// The hollows that began at an outlet, except the throat that burst there.
pub fn tunnel(ground: Sand, outlet: Outlet) -> List<Cell> {
  claim every cell: Cell { result.has(cell) == is_in_tunnel(ground, outlet, cell) }
  claim every i, a in result {
    every j, b in result { i == j or a != b }
  }

  found = diggers(ground)
  found.keys().filter(cell => found.get(cell) == outlet and ground.reach[cell] != 0)
}

// A hollow keeps its outlet for as long as every hollow keeps its way out.
pub proof fn keeps_digger(before: Sand, after: Sand, cell: Cell) {
  require keeps_ways_out(before, after)
  decreases depth(after, cell)
  claim keeps_outlet(before, after, cell)

  if after.way_out(cell) is some(next) { keeps_digger(before, after, next) }
}

pub spec fn keeps_ways_out(before: Sand, after: Sand) -> Bool {
  every cell: Cell {
    after.reach[cell] is none
      or (after.reach[cell] == before.reach[cell] and after.way_out(cell) == before.way_out(cell))
  }
}

// No hollow that's left is cut off from its outlet, or handed to another.
pub spec fn keeps_outlets(before: Sand, after: Sand) -> Bool {
  every cell: Cell { keeps_outlet(before, after, cell) }
}

pub spec fn keeps_outlet(before: Sand, after: Sand, cell: Cell) -> Bool {
  after.reach[cell] is none or digger_of(after, cell) == digger_of(before, cell)
}

// The outlet whose throat a hollow's way out comes to in the end.
pub spec fn digger_of(ground: Sand, cell: Cell) -> Outlet? {
  decreases depth(ground, cell)
  claim (result is none) == (ground.reach[cell] is none)

  if ground.reach[cell] is none { return none }
  match ground.way_out(cell) {
    some(next) => digger_of(ground, next)
    none => Outlet.all.first_where(outlet => outlet.throat() == cell)
  }
}

pub spec fn is_in_tunnel(ground: Sand, outlet: Outlet, cell: Cell) -> Bool {
  digger_of(ground, cell) == outlet and ground.reach[cell] != 0
}

pub spec fn depth(ground: Sand, cell: Cell) -> Int { ground.reach[cell] else 0 }
