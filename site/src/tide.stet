// Moves the batter over the whole pan. If cells only traded with those beside them, a tide would
// take minutes to cross. So wherever the sea is unbroken, they also trade with some further off.
import shading { Vec2 }
import ./cell { Cell }
import ./flow { Column, Depth, Fall, exchange }
import ./grid { Cells, is_in_pan }

// The fall from one cell to the next at a tilt of one radian.
const fall_per_radian = 1000

// A film that's thinner than this doesn't join two parts of the sea.
const film = 100

pub type Grade = i32 where -1000 <= it <= 1000

// How far the pan falls from each cell to the next one across, and to the next one down.
pub data Slope { across: Grade, down: Grade }

pub fn Slope.of_tilt(tilt: Vec2) -> Slope {
  Slope {
    across: i32((tilt.x * fall_per_radian).to_int_clamped(-1000, 1000)),
    down: i32((tilt.y * fall_per_radian).to_int_clamped(-1000, 1000)),
  }
}

type Stride = i32 where -10 <= it <= 10

// The depth of a cell's batter after one more step. Its eight near neighbors are spread round a
// circle, which keeps a puddle from turning square.
pub inline fn next_batter(cells: Cells, x: Int, y: Int, slope: Slope) -> Depth {
  here = batter_of(cells.at(x, y))
  if not is_in_pan(x, y) { return here.depth }
  here.depth
    - four_ways(3, 2, (dx, dy) => to_near(cells, x +% dx, y +% dy, here, slope.fall(dx, dy)))
    - four_ways(2, 3, (dx, dy) => to_near(cells, x +% dx, y +% dy, here, slope.fall(dx, dy)))
    - four_ways(10, 0, (dx, dy) => {
      midway = cells.at(x +% dx / 2, y +% dy / 2).batter
      to_far(here, midway, batter_of(cells.at(x +% dx, y +% dy)), slope.fall(dx, dy))
    })
}

// Adds up what flows out along a stride, and along the three quarter turns of it.
inline fn four_ways(dx: Stride, dy: Stride, outflow: pure fn(Stride, Stride) -> i32) -> i32 {
  outflow(dx, dy) + outflow(-dy, dx) + outflow(-dx, -dy) + outflow(dy, -dx)
}

inline fn Slope.fall(self, dx: Stride, dy: Stride) -> Fall { @across * dx + @down * dy }

inline fn to_near(cells: Cells, x: Int, y: Int, here: Column, fall: Fall) -> i32 {
  near = batter_of(cells.at(x, y))
  exchange(here, near, fall, if is_in_pan(x, y) { max(here.depth, near.depth) } else { 0 }, 16)
}

inline fn to_far(here: Column, midway: Depth, far: Column, fall: Fall) -> i32 {
  exchange(here, far, fall, max(min(midway, min(here.depth, far.depth)) - film, 0), 8)
}

inline fn batter_of(cell: Cell) -> Column { Column { bed: cell.up.height, depth: cell.batter } }
