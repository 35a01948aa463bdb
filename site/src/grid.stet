// The squares that the pan is divided into. A spot is a place that's measured from the middle of
// the pan, in units of its radius.
import gpu
import graphics { Grid }
import shading { Vec2, vec2 }
import ./cell { Cell, words_per_cell }

pub const cells_across = 320
pub const middle = cells_across / 2
pub const pan_radius = 156

pub type Cells = Grid<Cell>

// A column or a row of the grid.
pub type Line = Int where 0 <= it < cells_across

pub spec fn is_full_size(cells: Cells) -> Bool {
  cells.width == cells_across and cells.height == cells_across
}

pub fn bare_cells() -> Cells { Grid.filled(cells_across, cells_across, Cell.bare_iron()) }

pub inline fn is_in_pan(x: Int, y: Int) -> Bool {
  (across, down) = (i32.wrap(x) -% middle, i32.wrap(y) -% middle)
  across *% across +% down *% down <= pan_radius * pan_radius
}

pub inline fn spot_of(x: Int, y: Int) -> Vec2 {
  (vec2(F32(i32.wrap(x)), F32(i32.wrap(y))) - middle) / pan_radius
}

pub inline fn cell_at(cells: Cells, spot: Vec2) -> Cell {
  at = spot * pan_radius + middle + 0.5
  cells.at(at.x.to_int_clamped(0, cells_across), at.y.to_int_clamped(0, cells_across))
}

// Where a spot is on a texture that has a pixel for each cell.
pub inline fn uv_of(spot: Vec2) -> Vec2 { (spot * pan_radius + middle + 0.5) / cells_across }

// This is the same as `graphics.Extent`. Stet can't compare saved types that import that module.
pub type Extent = Int where 1 <= it <= 16384

// The cells as they're kept, in rows from the top.
pub data KeptCells { width: Extent, height: Extent, words: List<u32> }

// The GPU packs the cells, so that the page has only a list of numbers to fetch.
pub fn KeptCells.of_grid(cells: Cells) -> KeptCells {
  words = gpu.Buffer.filled_by(cells.cells.size * words_per_cell, k => {
    cells.cells.items()[k / words_per_cell].word(k % words_per_cell)
  })

  KeptCells { width: cells.width, height: cells.height, words: await words.read() }
}

pub fn KeptCells.to_grid(self) -> Cells? {
  if @words.size != @width * @height * words_per_cell { return none }
  var items = List<Cell>()
  for words in @words.chunks(words_per_cell) {
    items.push(try Cell.from_words(words[0], words[1], words[2], words[3]))
  }

  var cells = Grid.filled(@width, @height, Cell.bare_iron())
  cells.cells = gpu.Buffer.of(items)
  cells
}
