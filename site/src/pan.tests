import shading { vec2 }
import ./grid { cells_across }

fn all_batter(pan: Pan) -> Int { pan.cells.cells.items().sum(cell => Int(cell.batter)) }

fn middle_of_sea(pan: Pan) -> Vec2 {
  var sum = Vec2.zero()
  for k, cell in pan.cells.cells.items() {
    sum += spot_of(k % cells_across, k / cells_across) * F32(cell.batter)
  }

  sum / F32(all_batter(pan))
}

test "a puddle runs the way that the pan is tilted, and none of it is lost at the wall" {
  downhill = each(vec2(1, 0), vec2(0, -1), vec2(-0.6, 0.8))
  var pan = Pan()
  for _ in 0..30 { pan.pour(downhill * 0.6) }
  poured = all_batter(pan)
  for _ in 0..180 { pan.flow(downhill * 0.2) }

  expect all_batter(pan) == poured > 0
  moved = middle_of_sea(pan) - downhill * 0.6
  expect moved.dot(downhill) > 0.1 and moved.cross(downhill).abs() < 0.03
}
