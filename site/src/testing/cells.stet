// Ways to make land and to measure a pan, for the tests and the slow checks.
import shading { Vec2 }
import ../cell { Cell, Face }
import ../flow { Depth }
import ../grid { cells_across, middle, spot_of }
import ../pan { Pan }
import ../sugar { Snow }

pub fn land_of_height(height: Depth) -> Cell {
  var cell = Cell.bare_iron()
  cell.set_batter(height)
  cell.cook(height)
  cell
}

pub fn cells_of(pan: Pan) -> List<Cell> { pan.cells.cells.items() }

pub fn spot_at(index: Int) -> Vec2 { spot_of(index % cells_across, index / cells_across) }

pub fn total(pan: Pan, amount: fn(Cell) -> i32) -> Int {
  cells_of(pan).sum(cell => Int(amount(cell)))
}

pub fn land_area(pan: Pan) -> Int { cells_of(pan).count(cell => cell.is_land()) }

pub fn under_snow(pan: Pan, snow: Snow) -> List<Cell> {
  summit = pan.summit().items()[0]
  cells_of(pan).filter(cell => snow.on(cell, summit) > 0)
}

pub fn center_of(pan: Pan, amount: fn(Cell) -> i32) -> Vec2 {
  var sum = Vec2.zero()
  for k, cell in cells_of(pan) { sum += spot_at(k) * F32(amount(cell)) }
  sum / F32(total(pan, amount))
}

// This is kept apart from cell.stet's `endures`, so that one slip can't change both.
pub fn has_endured(before: Face, after: Face) -> Bool {
  after.height >= before.height and after.toast >= before.toast and after.lake >= before.lake
}

pub fn is_within_reach(pan: Pan) -> Bool {
  for k, cell in cells_of(pan) {
    (across, down) = (k % cells_across - middle - pan.lie.x, k / cells_across - middle - pan.lie.y)
    if cell.is_land() and across * across + down * down > pan.lie.reach * pan.lie.reach {
      return false
    }
  }

  true
}
