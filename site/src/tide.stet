// Moves the batter over the whole pan. If cells only traded with those beside them, a tide would
// take minutes to cross. So wherever the sea is unbroken, they also trade with some further off.
import shading { Vec2 }
import ./cell { Cell }
import ./flow { Column, Depth, Fall, exchange }
import ./grid { Cells, is_in_pan }

// The fall from one cell to the next at a tilt of one radian.
const fall_per_radian = 1000

// A film that's thinner than this doesn't join two parts of the sea.
const film = 100

pub type Grade = i32 where -1000 <= it <= 1000

// How far the pan falls from each cell to the next one across, and to the next one down. It has no
// land while the pancake is in the air.
pub data Ground { across: Grade, down: Grade, has_land: Bool }

pub fn Ground.new(tilt: Vec2, has_land: Bool) -> Ground {
  Ground {
    across: i32((tilt.x * fall_per_radian).to_int_clamped(-1000, 1000)),
    down: i32((tilt.y * fall_per_radian).to_int_clamped(-1000, 1000)),
    has_land,
  }
}

pub type Stride = i32 where -10 <= it <= 10

// The depth of a cell's batter after one more step. Its eight near neighbors are spread round a
// circle, which keeps a puddle from turning square.
pub inline fn next_batter(cells: Cells, x: Int, y: Int, ground: Ground) -> Depth {
  // No cell gives away more than it holds, or takes more than it has room for.
  claim never panics

  here = ground.column(cells.at(x, y))
  if not is_in_pan(x, y) { return here.depth }
  here.depth
    - four_ways(3, 2, (dx, dy) => to_near(cells, x, y, dx, dy, ground))
    - four_ways(2, 3, (dx, dy) => to_near(cells, x, y, dx, dy, ground))
    - four_ways(10, 0, (dx, dy) => to_far(cells, x, y, dx, dy, ground))
}

// Adds up what flows out along a stride, and along the three quarter turns of it.
pub inline fn four_ways(dx: Stride, dy: Stride, outflow: pure fn(Stride, Stride) -> i32) -> i32 {
  outflow(dx, dy) + outflow(-dy, dx) + outflow(-dx, -dy) + outflow(dy, -dx)
}

inline fn to_near(cells: Cells, x: Int, y: Int, dx: Stride, dy: Stride, ground: Ground) -> i32 {
  if not is_in_pan(x +% dx, y +% dy) { return 0 }
  (here, there) = (ground.column(cells.at(x, y)), ground.column(cells.at(x +% dx, y +% dy)))
  exchange(here, there, ground.fall(dx, dy), max(here.depth, there.depth), 16)
}

inline fn to_far(cells: Cells, x: Int, y: Int, dx: Stride, dy: Stride, ground: Ground) -> i32 {
  if not is_in_pan(x +% dx, y +% dy) { return 0 }
  (here, there) = (ground.column(cells.at(x, y)), ground.column(cells.at(x +% dx, y +% dy)))
  shallowest = min(cells.at(x +% dx / 2, y +% dy / 2).batter, min(here.depth, there.depth))
  exchange(here, there, ground.fall(dx, dy), max(shallowest - film, 0), 8)
}

pub inline fn Ground.fall(self, dx: Stride, dy: Stride) -> Fall { @across * dx + @down * dy }

inline fn Ground.column(self, cell: Cell) -> Column {
  Column { bed: if @has_land { cell.up.height } else { 0 }, depth: cell.batter }
}
