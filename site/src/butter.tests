import graphics { Grid }
import ./flow { Depth }
import ./testing/cells { land_of_height }

// What creeps past a wall that's one cell wide, from butter that's 3,000 deep on land 1,000 high.
fn butter_past_wall(height: Depth) -> Depth {
  var cells = Grid.filled(9, 9, land_of_height(1000))
  cells.update((x, _, edit cell) => {
    if x < 4 { cell.set_butter(3000) }
    if x == 4 { cell = land_of_height(height) }
  })

  crept(cells, 5, 4, Ground(Vec2.zero(), true)).butter
}

test "butter creeps over a low wall, but not through a thin high one" {
  expect butter_past_wall(3000) > 0
  expect butter_past_wall(4000) == 0
}
