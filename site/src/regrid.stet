// Maps the pancake onto the grid of a pan that's a third wider, where three cells do for four. That
// lets it grow forever in the same amount of memory.
import ./cell { Cell, Thirds, shows_in, solid_height }
import ./grid { Cells, Line, cells_across, middle }
import ./lie { Lie, land_is_within_reach }

// `heart_x` and `heart_y` are the column and row that stay where they are.
pub inline fn in_larger_pan(cells: Cells, x: Int, y: Int, heart_x: i32, heart_y: i32) -> Cell {
  (column, across) = source_of(i32.wrap(x), heart_x)
  (row, down) = source_of(i32.wrap(y), heart_y)
  upper = cells.at(column, row).merged_with(cells.at(column +% 1, row), across)
  lower = cells.at(column, row +% 1).merged_with(cells.at(column +% 1, row +% 1), across)
  upper.merged_with(lower, down).in_larger_units()
}

// The old line of cells that a new one falls on, and how far it is toward the next.
inline fn source_of(line: i32, heart: i32) -> (i32, Thirds) {
  thirds = max(line *% 4 -% heart, 0)
  (thirds / 3, thirds % 3)
}

// The new line that's nearest to three quarters of the way from the heart to an old one.
spec fn drawn_in(line: Int, heart: Int) -> Int { (3 * line + heart + 2) / 4 }

// Each old cell's land, toast and lakes show in the larger pan, at three quarters of the distance.
pub proof fn every_cell_is_carried_over(
  cells: Cells,
  x: Line,
  y: Line,
  heart_x: Line,
  heart_y: Line,
) {
  claim shows_in(
    cells.at(x, y),
    in_larger_pan(cells, drawn_in(x, heart_x), drawn_in(y, heart_y), i32(heart_x), i32(heart_y)),
  )
}

// Solid land stays solid, except at its edge. So no number of larger pans wears a hole in it.
pub proof fn no_hole_opens(cells: Cells, x: Line, y: Line, heart_x: Line, heart_y: Line) {
  require is_solid_across(cells, x, y - 1),
    is_solid_across(cells, x, y),
    is_solid_across(cells, x, y + 1)

  claim is_solid(
    in_larger_pan(cells, drawn_in(x, heart_x), drawn_in(y, heart_y), i32(heart_x), i32(heart_y))
  )
}

spec fn is_solid(cell: Cell) -> Bool { min(cell.up.height, cell.down.height) >= solid_height }

spec fn is_solid_across(cells: Cells, x: Int, y: Int) -> Bool {
  is_solid(cells.at(x - 1, y)) and is_solid(cells.at(x, y)) and is_solid(cells.at(x + 1, y))
}

pub proof fn land_stays_within_reach(cells: Cells, lie: Lie, x: Line, y: Line) {
  require lie.holds_all_land(cells)

  claim if in_larger_pan(cells, x, y, i32(middle + lie.x), i32(middle + lie.y)).is_land() {
    lie.in_larger_pan().reaches(x, y)
  }

  (column, _) = source_of(i32(x), i32(middle + lie.x))
  (row, _) = source_of(i32(y), i32(middle + lie.y))
  source_is_within_reach(cells, lie, x, y, column, row)
  source_is_within_reach(cells, lie, x, y, column + 1, row)
  source_is_within_reach(cells, lie, x, y, column, row + 1)
  source_is_within_reach(cells, lie, x, y, column + 1, row + 1)
}

// A new cell is only merged from old ones that are within two thirds of a cell of it.
proof fn source_is_within_reach(cells: Cells, lie: Lie, x: Line, y: Line, column: Int, row: Int) {
  require lie.holds_all_land(cells), 0 <= column <= 500, 0 <= row <= 500

  claim if cells.at(column, row).is_land()
      and (4 * x - middle - lie.x - 3 * column).abs() <= 2
      and (4 * y - middle - lie.y - 3 * row).abs() <= 2 {
    lie.in_larger_pan().reaches(x, y)
  }

  claim if cells.at(column, row).is_land() { column > 1 and row > 1 }

  land_is_within_reach(lie, cells, column, row)
  if cells.at(column, row).is_land() {
    shrunk_square(column - middle - lie.x, x - middle - lie.x, lie.reach)
    shrunk_square(row - middle - lie.y, y - middle - lie.y, lie.reach)
  }
}

proof fn shrunk_square(before: Int, after: Int, reach: Int) {
  claim if (4 * after - 3 * before).abs() <= 2 and before.abs() <= reach {
    16 * after * after <= 9 * before * before + 12 * reach + 4
  }
}
