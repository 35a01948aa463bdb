// Where each cell of the pancake goes when it's turned over, and the proof that none is lost.
import ./cell { Cell }
import ./flow { Depth }
import ./grid { Cells, Line, cells_across, is_in_pan, middle }
import ./lie { Lie, land_is_within_reach, nothing_hangs_over }

// A cell comes from the column that's `shift` further on, and from the row that makes `mirror` when
// it's added to its own.
pub type Turnover { shift: i32, mirror: i32 }

pub fn Turnover.new(before: Lie, after: Lie) -> Turnover {
  Turnover { shift: i32(before.x - after.x), mirror: i32(2 * middle + before.y + after.y) }
}

// A cell once the pancake has come down, where the pan held `sea`.
pub inline fn Turnover.landed(self, cells: Cells, x: Int, y: Int, sea: Depth) -> Cell {
  cells.at(x +% @shift, Int(@mirror) -% y).turned_onto(sea)
}

// Each cell of land comes down inside the pan with its faces swapped, at the mirror image of its
// place about the pancake's heart. So a second toss puts it back in that place.
pub proof fn every_cell_is_caught(
  cells: Cells,
  before: Lie,
  after: Lie,
  x: Line,
  y: Line,
  sea: Depth,
) {
  require before.holds_all_land(cells), cells.at(x, y).is_land()

  spec across = x - middle - before.x
  spec down = y - middle - before.y
  spec column = middle + after.x + across
  spec row = middle + after.y - down
  spec caught = Turnover(before, after).landed(cells, column, row, sea)
  claim 0 <= column < cells_across and 0 <= row < cells_across and is_in_pan(column, row)
  claim caught.up == cells.at(x, y).down and caught.down == cells.at(x, y).up

  land_is_within_reach(before, cells, x, y)
  nothing_hangs_over(after, across, -down)
}

pub proof fn nothing_lands_out_of_reach(
  cells: Cells,
  before: Lie,
  after: Lie,
  x: Line,
  y: Line,
  sea: Depth,
) {
  require before.holds_all_land(cells), after.reach == before.reach

  claim if Turnover(before, after).landed(cells, x, y, sea).is_land() { after.reaches(x, y) }

  land_is_within_reach(before, cells, x + before.x - after.x, 2 * middle + before.y + after.y - y)
}
