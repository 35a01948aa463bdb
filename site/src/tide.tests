import shading { Vec2, vec2 }
import ./grid { bare_cells, cells_across, middle }
import ./testing/cells { land_of_height }

fn after_flowing(take cells: Cells, tilt: Vec2, steps: Int) -> Cells {
  ground = Ground(tilt, true)
  var spare = bare_cells()
  for _ in 0..steps {
    spare.update((x, y, edit cell) => {
      cell = cells.at(x, y)
      cell.set_batter(next_batter(cells, x, y, ground))
    })

    swap(edit cells, edit spare)
  }

  cells
}

// A straight wall through the middle of the pan. `beyond` is the way from its near side to its far.
data Wall { beyond: (Int, Int), height: Depth, width: Int = 1 }

fn Wall.distance_to(self, x: Int, y: Int) -> Int {
  (x - middle) * @beyond.0 + (y - middle) * @beyond.1
}

fn Wall.batter_beyond(self, cells: Cells) -> Int {
  var sum = 0
  for k, cell in cells.cells.items() {
    if @distance_to(k % cells_across, k / cells_across) >= @width { sum += cell.batter }
  }

  sum
}

// How much gets past the wall from a sea that's 3,000 deep.
fn Wall.lets_past(self, far_depth: Depth, tilt: Vec2 = Vec2.zero()) -> Int {
  var cells = bare_cells()
  cells.update((x, y, edit cell) => {
    distance = @distance_to(x, y)
    if distance < 0 { cell.set_batter(3000) }
    if 0 <= distance < @width { cell = land_of_height(@height) }
    if distance >= @width { cell.set_batter(far_depth) }
  })

  @batter_beyond(after_flowing(cells, tilt, 3)) - @batter_beyond(cells)
}

test "no batter passes through a thin wall, whether to dry iron or to a shallower sea" {
  beyond = each((1, 0), (0, -1), (1, 1), (-1, 1))
  expect Wall { beyond, height: 40_000, width: each(1, 2, 4) }.lets_past(each(0, 1000)) == 0
}

test "a sea spills over a wall only if it stands higher than the wall" {
  beyond = each((-1, 0), (0, 1), (1, -1))
  expect Wall { beyond, height: 3000 }.lets_past(0) == 0
  expect Wall { beyond, height: 2999 }.lets_past(0) > 100_000
}

test "a tilt toward a wall helps the sea over it, and a tilt away holds the sea back" {
  expect Wall { beyond: (1, 0), height: 3100 }.lets_past(0, tilt: vec2(0.2, 0)) > 100_000
  expect Wall { beyond: (1, 0), height: 2900 }.lets_past(0, tilt: vec2(-0.2, 0)) == 0
}

// How much of a puddle is still at the head of a gully, two seconds after it was poured. The
// gully winds downhill between high banks, and is one cell wide.
fn left_in_gully(poured: Depth) -> Depth {
  gully = [(0, 0), (1, 0), (2, 0), (2, 1), (2, 2), (1, 2), (0, 2)]
  var cells = bare_cells()
  cells.update((x, y, edit cell) => {
    place = gully.find((x - middle, y - middle))
    cell = land_of_height(if place is some(k) { i32(21_000 - k * 3000) } else { 40_000 })
    if place == 0 { cell.set_batter(poured) }
  })

  after_flowing(cells, Vec2.zero(), 120).at(middle, middle).batter
}

test "a puddle drains out of a narrow, crooked gully" { expect left_in_gully(3000) < 250 }
