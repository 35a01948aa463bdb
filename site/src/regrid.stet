// Maps the pancake onto the grid of a pan that's a third wider, where three cells do for four. That
// lets it grow forever in the same amount of memory.
import ./cell { Cell, Thirds }
import ./grid { Cells, middle }

// `heart_x` and `heart_y` are the column and row that stay where they are.
pub inline fn in_larger_pan(cells: Cells, x: Int, y: Int, heart_x: i32, heart_y: i32) -> Cell {
  (column, across) = source_of(i32.wrap(x), heart_x)
  (row, down) = source_of(i32.wrap(y), heart_y)
  upper = cells.at(column, row).merged_with(cells.at(column +% 1, row), across)
  lower = cells.at(column, row +% 1).merged_with(cells.at(column +% 1, row +% 1), across)
  upper.merged_with(lower, down).in_larger_units()
}

// The old line of cells that a new one falls on, and how far it is toward the next.
inline fn source_of(line: i32, heart: i32) -> (i32, Thirds) {
  thirds = max(line *% 4 -% heart, 0)
  (thirds / 3, thirds % 3)
}
