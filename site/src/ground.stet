// What batter and butter run over: the tilted pan, and the land that stands in their way.
import shading { Vec2 }
import ./cell { Cell }
import ./flow { Column, Fall }
import ./grid { Cells, Line }

part proofs/ground

// The fall from one cell to the next at a tilt of one radian.
const fall_per_radian = 1000

pub type Grade = i32 where -1000 <= it <= 1000

// How far the pan falls from each cell to the next one across, and to the next one down. It has no
// land while the pancake is in the air.
pub data Ground { across: Grade, down: Grade, has_land: Bool }

pub fn Ground.new(tilt: Vec2, has_land: Bool) -> Ground {
  Ground {
    across: i32((tilt.x * fall_per_radian).to_int_clamped(-1000, 1000)),
    down: i32((tilt.y * fall_per_radian).to_int_clamped(-1000, 1000)),
    has_land,
  }
}

pub type Stride = i32 where -10 <= it <= 10

// Adds up what flows out along a stride, and along the three quarter turns of it.
pub inline fn four_ways(dx: Stride, dy: Stride, outflow: pure fn(Stride, Stride) -> i32) -> i32 {
  outflow(dx, dy) + outflow(-dy, dx) + outflow(-dx, -dy) + outflow(dy, -dx)
}

pub inline fn Ground.fall(self, dx: Stride, dy: Stride) -> Fall { @across * dx + @down * dy }

pub inline fn Ground.column(self, cell: Cell) -> Column {
  Column { bed: if @has_land { cell.up.height } else { 0 }, depth: cell.batter }
}

// Whether any land between two columns stands as high as both of their surfaces, counting the tilt.
pub inline fn Ground.is_dammed(
  self,
  cells: Cells,
  x: Int,
  y: Int,
  dx: Stride,
  dy: Stride,
  here: Column,
  there: Column,
) -> Bool {
  require paces_in(dx, dy) <= 10

  spec level = max(here.bed + here.depth, there.bed + there.depth - @fall(dx, dy))
  claim result
    == (@has_land and any pace in 1..Int(paces_in(dx, dy)) {
      @height_at(cells, x, y, dx, dy, i32(pace)) >= level
    })

  if not @has_land { return false }
  surface = max(here.bed + here.depth, there.bed + there.depth - @fall(dx, dy))
  var crest = i32.min_value()

  // A loop over constants is unrolled, so the build works out where each pace falls.
  for done, pace in [1, 2, 3, 4, 5, 6, 7, 8, 9] {
    invariant (crest >= surface) == any k in 1..min(done + 1, Int(paces_in(dx, dy))) {
      @height_at(cells, x, y, dx, dy, i32(k)) >= surface
    }

    if pace < paces_in(dx, dy) {
      crest = max(crest, @height_at(cells, x, y, dx, dy, i32(pace)))
    }
  }

  crest >= surface
}

// The land's height some paces along a stride, counting the tilt.
inline fn Ground.height_at(
  self,
  cells: Cells,
  x: Int,
  y: Int,
  dx: Stride,
  dy: Stride,
  pace: i32,
) -> i32 {
  (across, down) = on_the_way(dx, dy, pace)
  cells.at(x +% across, y +% down).up.height - @fall(across, down)
}

inline fn paces_in(dx: Stride, dy: Stride) -> i32 { i32(dx.abs() + dy.abs()) }

// Where a walk along a stride has got to after some paces. Each pace crosses a side of a cell, so
// it can't slip between the corners of a slanting ridge. Ties are rounded so that the walk back is
// the same one.
inline fn on_the_way(dx: Stride, dy: Stride, pace: i32) -> (Stride, Stride) {
  paces = paces_in(dx, dy)
  tie = if 2 * pace > paces { 1 } else { 0 }
  across = (2 * pace * i32(dx.abs()) + paces - i32(tie)) / (2 * paces)
  (if dx < 0 { -across } else { across }, if dy < 0 { across - pace } else { pace - across })
}
