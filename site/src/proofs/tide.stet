// The rules of the tide, for any cell of any pan.
part of tide

// What a cell gives to the one at (dx, dy) from it, which is negative if it receives.
spec fn trade(cells: Cells, x: Line, y: Line, dx: Stride, dy: Stride, ground: Ground) -> Int {
  match (Int(dx).abs(), Int(dy).abs()) {
    (1, 0) | (0, 1) => to_near(cells, x, y, dx, dy, ground, side_shares)
    (3, 2) | (2, 3) => to_near(cells, x, y, dx, dy, ground, near_shares)
    (10, 0) | (0, 10) => to_far(cells, x, y, dx, dy, ground)
    else => 0
  }
}

pub proof fn only_trades_move_batter(cells: Cells, x: Line, y: Line, ground: Ground) {
  spec given = trades_four_ways(cells, x, y, 1, 0, ground)
    + trades_four_ways(cells, x, y, 3, 2, ground)
    + trades_four_ways(cells, x, y, 2, 3, ground)
    + trades_four_ways(cells, x, y, 10, 0, ground)
  claim next_batter(cells, x, y, ground)
    == cells.at(x, y).batter - (if is_in_pan(x, y) { given } else { 0 })
}

spec fn trades_four_ways(
  cells: Cells,
  x: Line,
  y: Line,
  a: Stride,
  b: Stride,
  ground: Ground,
) -> Int {
  trade(cells, x, y, a, b, ground)
    + trade(cells, x, y, -a, -b, ground)
    + trade(cells, x, y, b, -a, ground)
    + trade(cells, x, y, -b, a, ground)
}

// Batter only goes to a lower surface, and only if it can get there over land that's all lower than
// its own surface. So no wall of any shape lets it through.
pub proof fn batter_never_climbs(
  cells: Cells,
  x: Line,
  y: Line,
  dx: Stride,
  dy: Stride,
  ground: Ground,
) {
  require trade(cells, x, y, dx, dy, ground) > 0

  spec level = ground.land_level(cells, x, y, 0, 0) + cells.at(x, y).batter
  claim ground.land_level(cells, x, y, dx, dy) + cells.at(x + dx, y + dy).batter < level
  claim if ground.has_land {
    ground.has_channel(cells, x, y, dx, dy, level, Int(dx).abs() + Int(dy).abs())
  }

  (here, there) = (ground.column(cells.at(x, y)), ground.column(cells.at(x + dx, y + dy)))
  if ground.has_land {
    undammed_way_is_a_channel(ground, cells, x, y, dx, dy, here, there)
  }
}

// The picture begins to show batter at about this depth, in microns.
const visible = 250

// Batter that can be seen never stands beside a plainly lower surface that has room for it,
// whatever land is around them.
pub proof fn batter_never_hangs(
  cells: Cells,
  x: Line,
  y: Line,
  dx: Stride,
  dy: Stride,
  ground: Ground,
) {
  require Int(dx).abs() + Int(dy).abs() == 1, is_in_pan(x + dx, y + dy)

  spec here = cells.at(x, y).batter
  spec there = cells.at(x + dx, y + dy).batter
  spec drop =
    ground.land_level(cells, x, y, 0, 0) + here - (ground.land_level(cells, x, y, dx, dy) + there)
  claim if here >= visible and drop >= visible and there <= max_depth - visible {
    trade(cells, x, y, dx, dy, ground) > 0
  }
}

// What one cell gives, the other receives, and none goes over the side of the pan.
pub proof fn no_trade_loses_batter(
  cells: Cells,
  x: Line,
  y: Line,
  dx: Stride,
  dy: Stride,
  ground: Ground,
) {
  require is_in_pan(x, y)

  claim if is_in_pan(x + dx, y + dy) {
    trade(cells, x, y, dx, dy, ground) == -trade(cells, x + dx, y + dy, -dx, -dy, ground)
  } else {
    trade(cells, x, y, dx, dy, ground) == 0
  }

  if is_in_pan(x + dx, y + dy)
      and (Int(dx).abs(), Int(dy).abs()) is (3, 2) | (2, 3) | (10, 0) | (0, 10) {
    (here, there) = (ground.column(cells.at(x, y)), ground.column(cells.at(x + dx, y + dy)))
    dam_is_seen_from_both_ends(ground, cells, x, y, dx, dy, here, there)
  }
}
