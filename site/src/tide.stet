// Moves the batter over the whole pan. If cells only traded with those beside them, a tide would
// take minutes to cross. So wherever the sea is unbroken, they also trade with some further off.
import shading { Vec2 }
import ./cell { Cell }
import ./flow { Column, Depth, exchange }
import ./grid { Cells, is_in_pan }

// The fall from one cell to the next at a tilt of one radian.
const fall_per_radian = 1100

// A film that's thinner than this doesn't join two parts of the sea.
const film = 100

pub type Grade = i32 where -1000 <= it <= 1000

// How far the pan falls from each cell to the next one across, and to the next one down.
pub data Slope { across: Grade, down: Grade }

pub fn Slope.of_tilt(tilt: Vec2) -> Slope {
  Slope {
    across: i32((tilt.x * fall_per_radian).to_int_clamped(-1000, 1000)),
    down: i32((tilt.y * fall_per_radian).to_int_clamped(-1000, 1000)),
  }
}

type Way = i32 where -1 <= it <= 1

// The depth of a cell's batter after one more step.
pub inline fn next_batter(cells: Cells, x: Int, y: Int, slope: Slope) -> Depth {
  here = batter_of(cells.at(x, y))
  if not is_in_pan(x, y) { return here.depth }
  here.depth
    - outflow(cells, x, y, here, 1, 0, slope.across)
    - outflow(cells, x, y, here, -1, 0, -slope.across)
    - outflow(cells, x, y, here, 0, 1, slope.down)
    - outflow(cells, x, y, here, 0, -1, -slope.down)
}

// What a cell gives to those that are one, four and eight cells away in one direction.
inline fn outflow(
  cells: Cells,
  x: Int,
  y: Int,
  here: Column,
  dx: Way,
  dy: Way,
  fall: Grade,
) -> i32 {
  near = batter_of(cells.at(x +% dx, y +% dy))
  to_near = if is_in_pan(x +% dx, y +% dy) {
    exchange(here, near, fall, max(here.depth, near.depth), 8)
  } else {
    0
  }

  if here.depth <= film { return to_near }
  midway = batter_of(cells.at(x +% 4 * dx, y +% 4 * dy))
  far = batter_of(cells.at(x +% 8 * dx, y +% 8 * dy))
  shallowest = min(here.depth, midway.depth)
  to_near
    + exchange(here, midway, 4 * fall, max(shallowest - film, 0), 16)
    + exchange(here, far, 8 * fall, max(min(shallowest, far.depth) - film, 0), 16)
}

inline fn batter_of(cell: Cell) -> Column { Column { bed: cell.up.height, depth: cell.batter } }
