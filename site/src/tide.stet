// Moves the batter over the whole pan. If cells only traded with those beside them, a tide would
// take minutes to cross. So wherever the sea is unbroken, they also trade with some further off.
// No trade passes through a ridge, however thin it is.
import ./flow { Depth, Shares, exchange, max_depth }
import ./grid { Cells, Line, is_in_pan }
import ./ground { Ground, Stride, dam_is_seen_from_both_ends, four_ways, undammed_way_is_a_channel }

part proofs/tide

// A film that's thinner than this doesn't join two parts of the sea.
const film = 100

// A cell gives a neighbor one of this many shares at most, so a film that's fewer microns deep than
// this stays where it is. The shares of all sixteen neighbors come to the whole.
const side_shares = 40
const near_shares = 20
const far_shares = 8

// The depth of a cell's batter after one more step. Its eight near neighbors are spread round a
// circle, which keeps a puddle from turning square. The four at its sides drain the gullies that
// are too crooked for those.
pub inline fn next_batter(cells: Cells, x: Int, y: Int, ground: Ground) -> Depth {
  // No cell gives away more than it holds, or takes more than it has room for.
  claim never panics

  here = ground.column(cells.at(x, y))
  if not is_in_pan(x, y) { return here.depth }
  sides = four_ways(1, 0, (dx, dy) => to_near(cells, x, y, dx, dy, ground, side_shares))
  wide = four_ways(3, 2, (dx, dy) => to_near(cells, x, y, dx, dy, ground, near_shares))
  tall = four_ways(2, 3, (dx, dy) => to_near(cells, x, y, dx, dy, ground, near_shares))
  far = four_ways(10, 0, (dx, dy) => to_far(cells, x, y, dx, dy, ground))
  prove is_four_shares(sides, here.depth, side_shares)
  prove is_four_shares(wide, here.depth, near_shares)
  prove is_four_shares(tall, here.depth, near_shares)
  prove is_four_shares(far, here.depth, far_shares)
  here.depth - sides - wide - tall - far
}

inline fn to_near(
  cells: Cells,
  x: Int,
  y: Int,
  dx: Stride,
  dy: Stride,
  ground: Ground,
  shares: Shares,
) -> i32 {
  (here, there) = (ground.column(cells.at(x, y)), ground.column(cells.at(x +% dx, y +% dy)))
  contact = max(here.depth, there.depth)
  if contact < shares or not is_in_pan(x +% dx, y +% dy) { return 0 }
  if ground.is_dammed(cells, x, y, dx, dy, here, there) { return 0 }
  exchange(here, there, ground.fall(dx, dy), contact, shares)
}

inline fn to_far(cells: Cells, x: Int, y: Int, dx: Stride, dy: Stride, ground: Ground) -> i32 {
  if cells.at(x, y).batter <= film or not is_in_pan(x +% dx, y +% dy) { return 0 }
  (here, there) = (ground.column(cells.at(x, y)), ground.column(cells.at(x +% dx, y +% dy)))
  if ground.is_dammed(cells, x, y, dx, dy, here, there) { return 0 }
  shallowest = min(cells.at(x +% dx / 2, y +% dy / 2).batter, min(here.depth, there.depth))
  exchange(here, there, ground.fall(dx, dy), max(shallowest - film, 0), far_shares)
}

// A cell gives four neighbors no more than four shares of its batter, and takes no more than four
// of its room.
spec fn is_four_shares(given: Int, depth: Int, shares: Int) -> Bool {
  4 * (depth - max_depth) <= given * shares <= 4 * depth
}
