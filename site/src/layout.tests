// The sand's code and its claims both rely on are_adjacent, so it's checked against cells by hand.
test "a cell touches the four beside it, and none at a corner or across an edge" {
  all_cells = List.filled_by(cell_count, cell => cell)
  expect all_cells.filter(cell => are_adjacent(95, cell)) == [65, 94, 96, 125]
  expect all_cells.filter(cell => are_adjacent(29, cell)) == [28, 59]
  expect neighbors(95).sorted() == [65, 94, 96, 125] and neighbors(30).sorted() == [0, 31, 60]
}
