// The squares that the pan is divided into. A spot is a place that's measured from the middle of
// the pan, in units of its radius.
import graphics { Grid }
import shading { Vec2, vec2 }
import ./cell { Cell }

pub const cells_across = 320
pub const middle = cells_across / 2
pub const pan_radius = 156

pub type Cells = Grid<Cell>

// A column or a row of the grid.
pub type Line = Int where 0 <= it < cells_across

pub spec fn is_full_size(cells: Cells) -> Bool {
  cells.width == cells_across and cells.height == cells_across
}

pub fn bare_cells() -> Cells { Grid.filled(cells_across, cells_across, Cell.bare_iron()) }

pub inline fn is_in_pan(x: Int, y: Int) -> Bool {
  (across, down) = (i32.wrap(x) -% middle, i32.wrap(y) -% middle)
  across *% across +% down *% down <= pan_radius * pan_radius
}

pub inline fn spot_of(x: Int, y: Int) -> Vec2 {
  (vec2(F32(i32.wrap(x)), F32(i32.wrap(y))) - middle) / pan_radius
}

pub inline fn cell_at(cells: Cells, spot: Vec2) -> Cell {
  at = spot * pan_radius + middle + 0.5
  cells.at(at.x.to_int_clamped(0, cells_across), at.y.to_int_clamped(0, cells_across))
}

// Where a spot is on a texture that has a pixel for each cell.
pub inline fn uv_of(spot: Vec2) -> Vec2 { (spot * pan_radius + middle + 0.5) / cells_across }
