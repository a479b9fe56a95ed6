// Traces each hollow back to the outlet that its tunnel began at. The light and the cards both go
// by this.
import ./layout { Cell, Outlet, cell_count }
import ./sand { Sand }

// The open cells, from the outlets inward.
pub fn hollows(ground: Sand) -> List<Cell> {
  var open = List<Cell>()
  for cell in 0..cell_count {
    if ground.is_open(cell) { open.push(cell) }
  }

  open.sorted_by(cell => ground.reach_of(cell))
}

// The outlet that each open cell's tunnel began at.
pub fn diggers(ground: Sand) -> Map<Cell, Outlet> {
  var found = Map<Cell, Outlet>()
  for cell in hollows(ground) {
    digger = match ground.way_out(cell) {
      some(next) => found.get(next)
      none => Outlet.all.first_where(outlet => outlet.throat() == cell)
    }

    found[cell] = digger else panic("a cell comes after its way out, or is a throat")
  }

  found
}

// The hollows that began at an outlet, except the throat that burst there.
pub fn tunnel(ground: Sand, outlet: Outlet) -> List<Cell> {
  var cells = List<Cell>()
  for cell, digger in diggers(ground) {
    if digger == outlet and cell != outlet.throat() { cells.push(cell) }
  }

  cells
}
