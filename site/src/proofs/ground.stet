// What the test for a dam means, in terms that don't depend on which cells it looks at.
part of ground

// Whether liquid that stands at `level` could get from a cell to the one at (dx, dy) from it, in so
// many paces across the sides of cells, without meeting any land as high as itself.
pub spec fn Ground.has_channel(
  self,
  cells: Cells,
  x: Line,
  y: Line,
  dx: Int,
  dy: Int,
  level: Int,
  paces: Int,
) -> Bool {
  decreases paces

  if dx == 0 and dy == 0 { return true }
  if paces <= 0 or dx.abs() > 10 or dy.abs() > 10 or @land_level(cells, x, y, dx, dy) >= level {
    return false
  }

  @has_channel(cells, x, y, dx - 1, dy, level, paces - 1)
    or @has_channel(cells, x, y, dx + 1, dy, level, paces - 1)
    or @has_channel(cells, x, y, dx, dy - 1, level, paces - 1)
    or @has_channel(cells, x, y, dx, dy + 1, level, paces - 1)
}

// How high the cell at (dx, dy) from another stands above that one's iron, counting the tilt.
pub spec fn Ground.land_level(self, cells: Cells, x: Line, y: Line, dx: Int, dy: Int) -> Int {
  require dx.abs() <= 10, dy.abs() <= 10

  (if @has_land { cells.at(x + dx, y + dy).up.height } else { 0 }) - @across * dx - @down * dy
}

pub proof fn undammed_way_is_a_channel(
  ground: Ground,
  cells: Cells,
  x: Line,
  y: Line,
  dx: Stride,
  dy: Stride,
  here: Column,
  there: Column,
) {
  require ground.has_land, 0 < Int(dx).abs() + Int(dy).abs() <= 10
  require not ground.is_dammed(cells, x, y, dx, dy, here, there)

  spec level = max(here.bed + here.depth, there.bed + there.depth - ground.fall(dx, dy))
  claim if ground.land_level(cells, x, y, dx, dy) < level {
    ground.has_channel(cells, x, y, dx, dy, level, Int(dx).abs() + Int(dy).abs())
  }

  walk_is_unbroken(dx, dy, 1)
  if ground.land_level(cells, x, y, dx, dy) < level {
    walk_is_a_channel(ground, cells, x, y, dx, dy, level, paces_in(dx, dy))
  }
}

proof fn walk_is_a_channel(
  ground: Ground,
  cells: Cells,
  x: Line,
  y: Line,
  dx: Stride,
  dy: Stride,
  level: Int,
  paces: i32,
) {
  require ground.has_land, 0 < paces <= paces_in(dx, dy) <= 10
  require every pace in 1..=Int(paces) { ground.height_at(cells, x, y, dx, dy, i32(pace)) < level }
  decreases paces

  claim ground.has_channel(
    cells,
    x,
    y,
    on_the_way(dx, dy, paces).0,
    on_the_way(dx, dy, paces).1,
    level,
    paces,
  )

  walk_is_unbroken(dx, dy, paces)
  if paces > 1 {
    walk_is_a_channel(ground, cells, x, y, dx, dy, level, paces - 1)
  }
}

proof fn walk_is_unbroken(dx: Stride, dy: Stride, pace: i32) {
  require 0 < pace <= paces_in(dx, dy) <= 10

  spec from = on_the_way(dx, dy, pace - 1)
  spec to = on_the_way(dx, dy, pace)
  claim (Int(to.0) - from.0).abs() + (Int(to.1) - from.1).abs() == 1
  claim on_the_way(dx, dy, 0) == (0, 0) and on_the_way(dx, dy, paces_in(dx, dy)) == (dx, dy)
}

pub proof fn dam_is_seen_from_both_ends(
  ground: Ground,
  cells: Cells,
  x: Line,
  y: Line,
  dx: Stride,
  dy: Stride,
  here: Column,
  there: Column,
) {
  require (Int(dx).abs(), Int(dy).abs()) is (3, 2) | (2, 3) | (10, 0) | (0, 10) | (2, 2)

  claim ground.is_dammed(cells, x, y, dx, dy, here, there)
    == ground.is_dammed(cells, x + dx, y + dy, -dx, -dy, there, here)

  paces = paces_in(dx, dy)
  prove every k in 1..Int(paces) {
    ground.height_at(cells, x + dx, y + dy, -dx, -dy, i32(paces - k))
        == ground.height_at(cells, x, y, dx, dy, i32(k)) + ground.fall(dx, dy)
      and ground.height_at(cells, x + dx, y + dy, -dx, -dy, i32(k))
        == ground.height_at(cells, x, y, dx, dy, i32(paces - k)) + ground.fall(dx, dy)
  } by {
    walk_back_is_the_same(dx, dy, i32(k))
    walk_back_is_the_same(dx, dy, i32(paces - k))
  }
}

proof fn walk_back_is_the_same(dx: Stride, dy: Stride, pace: i32) {
  require (Int(dx).abs(), Int(dy).abs()) is (3, 2) | (2, 3) | (10, 0) | (0, 10) | (2, 2)
  require 0 < pace < paces_in(dx, dy)

  spec out = on_the_way(dx, dy, pace)
  spec back = on_the_way(-dx, -dy, paces_in(dx, dy) - pace)
  claim back.0 + dx == out.0 and back.1 + dy == out.1
}
