// Pats of butter, and the glaciers that creep from them down the valleys.
import shading { Vec2, smoothstep }
import ./cell { Cell, keeps_land }
import ./flow { Column, depth_of, exchange }
import ./grid { Cells }
import ./ground { Ground, Stride, four_ways }

// What soaks into the pancake each time that a glacier moves, in microns.
const soaking = 4

// `melted` goes from 0 as it's dropped to 1 when it's gone.
pub data Pat { spot: Vec2, angle: F32, melted: F32 = 0 }

// Adds what has melted off the pat to a cell that's under it.
pub fn Pat.feed(self, edit cell: Cell, spot: Vec2) {
  claim keeps_land(old cell, cell)

  added = smoothstep(0.055, 0.02, (spot - @spot).length()) * 150
  if cell.is_land() { cell.set_butter(depth_of(F32(cell.butter) + added)) }
}

// A cell after its butter has crept a little further. Butter follows the same rule as batter, far
// more slowly, and melts away when it reaches the sea.
pub inline fn crept(cells: Cells, x: Int, y: Int, ground: Ground) -> Cell {
  claim keeps_land(cells.at(x, y), result) and result.batter == cells.at(x, y).batter

  var cell = cells.at(x, y)
  if not cell.is_land() { return cell }
  lost = four_ways(1, 0, (dx, dy) => to_neighbor(cells, x, y, dx, dy, ground))
    + four_ways(2, 2, (dx, dy) => to_neighbor(cells, x, y, dx, dy, ground))
  cell.set_butter(max(cell.butter - lost - soaking - cell.batter / 32, 0))
  cell
}

inline fn to_neighbor(cells: Cells, x: Int, y: Int, dx: Stride, dy: Stride, ground: Ground) -> i32 {
  (here, there) = (butter_of(cells.at(x, y)), butter_of(cells.at(x +% dx, y +% dy)))
  if ground.is_dammed(cells, x, y, dx, dy, here, there) { return 0 }

  // Thin butter holds still, which gives a glacier its steep snout.
  exchange(here, there, ground.fall(dx, dy), max(max(here.depth, there.depth) - 450, 0), 12)
}

inline fn butter_of(cell: Cell) -> Column { Column { bed: cell.up.height, depth: cell.butter } }
