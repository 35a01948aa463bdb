import graphics { Grid }
import ./cell { Face }
import ./testing/cells {
  cells_of, center_of, is_within_reach, land_area, land_of_height, spot_at, total,
}

// A pan of one cell. A test of the cook's timing can sail for minutes with it, and take no time.
pub fn tiny_pan() -> Pan {
  cells = Grid.filled(1, 1, Cell.bare_iron())
  var pan = Pan {
    seed: 1,
    cells,
    spare: cells,
    shortfall: gpu.Buffer.of([F32(0)]),
    pattern: Vec2.zero(),
  }

  pan.plan_ranges(vec2(1, 0), 0.8)
  pan
}

test "a puddle runs the way that the pan is tilted, and none of it is lost at the wall" {
  set_time_limit(2m)
  downhill = each(vec2(1, 0), vec2(0, -1), vec2(-0.6, 0.8))
  var pan = Pan.empty(1)
  pan.fill_ladle()
  pan.pour(downhill * 0.6, 0.05)
  poured = total(pan, cell => cell.batter)
  for _ in 0..180 { pan.flow(downhill * 0.2) }

  expect total(pan, cell => cell.batter) == poured > 0
  moved = center_of(pan, cell => cell.batter) - downhill * 0.6
  expect moved.dot(downhill) > 0.1 and moved.cross(downhill).abs() < 0.03
}

test "whatever the sea loses as it washes over the coast, the land gains" {
  var pan = Pan(1)
  (sea, land) = (total(pan, cell => cell.batter), total(pan, cell => cell.up.height))
  for _ in 0..30 {
    pan.flow(vec2(0.25, 0.1))
    pan.bake(1)
  }

  pan.turn_tide()
  expect total(pan, cell => cell.up.height) - land == sea - total(pan, cell => cell.batter) > 0
}

test "a turning tide leaves a thin brown line at its edge" {
  var pan = Pan(1)
  for _ in 0..30 { pan.flow(vec2(0.1, 0)) }
  before = cells_of(pan)
  pan.turn_tide()

  var marked = 0
  for k, cell in cells_of(pan) {
    if cell.up.toast < before[k].up.toast + 3000 { continue }
    marked += 1
    expect 0 < before[k].batter < 1200 and cell.up.height > before[k].up.height
  }

  expect 200 < marked < land_area(pan) / 8
}

test "the ladle never fills the sea beyond its mark" {
  var pan = Pan.empty(1)
  for k in 0..40 {
    pan.fill_ladle()
    pan.pour(direction(F32(k)) * 0.7, 0.5)
  }

  full = 3.1416 * F64(pan_radius * pan_radius * sea_depth)
  expect (F64(total(pan, cell => cell.batter)) / full).is_near(1.0, 0.02)
}

// Grows the coast under a sea that never runs short.
fn grown_in(wind: F32) -> Pan {
  var pan = Pan(1)
  for k in 0..160 {
    pan.cells.update((_, _, edit cell) => cell.set_batter(5000))
    pan.bake(wind)
    if k % 4 == 0 { pan.lie.spread() }
  }

  pan
}

// How many stretches of water a walk in a circle around the pan would cross.
fn inlets(pan: Pan, radius: F32) -> Int {
  walk =
    List.filled_by(721, k => cell_at(pan.cells, direction(F32(k) / 720 * tau) * radius).is_land())
  List.filled_by(720, k => walk[k] and not walk[k + 1]).count(is_shore => is_shore)
}

test "calm water makes wide plains, and a gale leaves steep fjords" {
  set_time_limit(2m)
  (calm, gale) = (grown_in(0), grown_in(1))
  expect inlets(calm, 0.66) == 0 and cell_at(calm.cells, vec2(0.66, 0)).is_land()
  expect inlets(gale, 0.66) >= 8
  expect total(gale, cell => cell.up.height) / land_area(gale)
    > total(calm, cell => cell.up.height) / land_area(calm) * 3 / 2
}

fn faces_up(pan: Pan) -> List<Face> {
  cells_of(pan).filter(cell => cell.is_land()).map(cell => cell.up)
}

test "after two tosses a face is back exactly as it was, however wildly they land" {
  var pan = grown_in(1)
  before = faces_up(pan)
  pan.land(each(vec2(0.03, -0.05), vec2(9, 9)), 0.7)
  expect faces_up(pan).size == before.size and faces_up(pan) != before
  pan.land(vec2(-4, 7), -2)
  expect faces_up(pan) == before
}

// The cook leaves a face for 54 seconds, and it's baked six times in each.
fn Pan.bake_for_an_age(edit self) {
  for _ in 0..54 * 6 { @bake(0.5) }
}

// The first face comes back after an age in the air and another on the iron.
fn two_ages_later(take pan: Pan) -> Pan {
  pan.bake_for_an_age()
  pan.land(vec2(0.05, -0.03), 1)
  pan.plan_ranges(vec2(1, 0), 1)
  pan.rumple(1)
  pan.bake_for_an_age()
  pan.land(Vec2.zero(), 2)
  pan
}

fn mean_toast(cells: [Cell], places: [Int]) -> Int {
  places.sum(k => Int(cells[k].up.toast)) / places.size
}

test "a face's shorelines, range and lake can still be read after an age on the iron" {
  set_time_limit(10m)
  var unmarked = Pan(1)
  unmarked.burst(Bubble { spot: vec2(-0.2, 0), radius: 0.06 })
  for _ in 0..30 { unmarked.flow(vec2(0.1, 0)) }
  var marked = copy unmarked
  marked.turn_tide()

  (before, unmarked_before) = (cells_of(marked), cells_of(unmarked))
  (after, unmarked_after) = (cells_of(two_ages_later(marked)), cells_of(two_ages_later(unmarked)))
  places = List.filled_by(before.size, k => k)

  // A tenth of the way from pale to mahogany is easy to see.
  shoreline = places.filter(k => before[k].up.toast > unmarked_before[k].up.toast + 15_000)
  still_seen = shoreline.count(k => after[k].up.toast > unmarked_after[k].up.toast + 6000)
  expect shoreline.size > 100 and still_seen > shoreline.size * 9 / 10

  peaks = places.filter(k => before[k].up.height > 24_000)
  plains = places.filter(k => 6000 < before[k].up.height < 12_000 and before[k].batter == 0)
  expect mean_toast(after, peaks) > mean_toast(after, plains) + 18_000
  expect (peaks + plains).all(k => after[k].up.height == before[k].up.height)
  expect places.all(k => after[k].up.lake == before[k].up.lake)
}

test "a crater or a range on a dry plain leaves no print on the face underneath" {
  var pan = Pan(1)
  pan.cells.update((_, _, edit cell) => { cell = land_of_height(3000) })
  if each(true, false) {
    pan.burst(Bubble { spot: Vec2.zero(), radius: 0.06 })
  } else {
    pan.rumple(1)
  }

  pan.bake(0)
  pan.turn_tide()

  expect cells_of(pan).any(cell => cell.up.height > 5000)
  expect cells_of(pan).count(cell => cell.down.height != 3000) == 0
}

test "batter still runs downhill in the picture once the pancake has landed askew" {
  var pan = Pan.empty(1)
  pan.fill_ladle()
  pan.pour(vec2(0, 0.5), 0.02)
  pan.land(vec2(0.05, 0), 2)
  pan.pour(vec2(0, 0.5), 0.02)
  for _ in 0..60 { pan.flow(vec2(0.2, 0)) }

  sea = pan.to_picture(center_of(pan, cell => cell.batter))
  expect sea.x > 0.05 and sea.y.is_near(0.5, 0.02)
}

test "a landing rumples the upper face into highlands, on the side that it skidded toward" {
  skid = each(vec2(1, 0), vec2(0, -1))
  var pan = Pan(1)
  pan.land(Vec2.zero(), 1)
  (area, underside) = (land_area(pan), total(pan, cell => cell.down.height))
  pan.plan_ranges(skid, 1)
  for _ in 0..4 { pan.rumple(0.25) }

  expect cells_of(pan).count(cell => cell.up.height > 20_000) > 100
  expect pan.to_picture(center_of(pan, cell => max(cell.up.height - 24_000, 0))).dot(skid) > 0.05
  expect land_area(pan) == area and total(pan, cell => cell.down.height) == underside
}

test "in a larger pan, every piece of land is still there, and is at least as brown" {
  var pan = grown_in(1)
  pan.land(vec2(1, -1), 0)
  before = cells_of(pan)
  (area, volume) = (land_area(pan), total(pan, cell => cell.down.height))
  pan.change_for_larger()

  for k, cell in before {
    if not cell.is_land() { continue }
    after = cell_at(pan.cells, pan.heart() + (spot_at(k) - pan.heart()) * 0.75)
    expect after.is_land()
      and after.up.toast >= cell.up.toast
      and after.down.toast >= cell.down.toast
  }

  // A cliff is averaged with its foot, so heights are compared as a volume.
  expect (F64(total(pan, cell => cell.down.height)) * 64.0 / 27.0 / F64(volume)).is_near(1.0, 0.01)

  expect area <= land_area(pan) * 16 / 9 < area * 11 / 10
  expect is_within_reach(pan) and not pan.lie.fills_pan()
}

test "a larger pan keeps the lakes of both faces, as deep as they were" {
  var pan = Pan(1)
  pan.burst(Bubble { spot: vec2(-0.2, 0.2), radius: 0.06 })
  pan.land(Vec2.zero(), 0)
  pan.burst(Bubble { spot: vec2(0.2, 0), radius: 0.04 })
  before = copy pan
  pan.change_for_larger()

  expect cell_at(pan.cells, vec2(0.15, 0)).up.lake > 2500
  expect cell_at(pan.cells, vec2(-0.15, -0.15)).down.lake > 2500
  syrup_kept = F64(total(pan, cell => cell.up.lake + cell.down.lake))
    / F64(total(before, cell => cell.up.lake + cell.down.lake))
  expect syrup_kept.is_near(9.0 / 16.0, 0.02)
}

// The picture shows the iron through land that's under 750 microns thick.
test "the pancake's heart isn't worn through by the sixteen larger pans of an hour" {
  var pan = Pan(1)
  for _ in 0..16 { pan.change_for_larger() }

  heart = cell_at(pan.cells, pan.heart())
  expect min(heart.up.height, heart.down.height) >= 750
}

test "a bubble bursts into a lake with a rim around it, unless it's at sea" {
  var pan = Pan(1)
  before = copy pan
  pan.burst(Bubble { spot: vec2(-0.8, 0), radius: 0.06 })
  expect cells_of(pan) == cells_of(before)

  (lake, rim) = (vec2(-0.2, 0), vec2(-0.2, 0.072))
  pan.burst(Bubble { spot: lake, radius: 0.06 })
  expect cell_at(pan.cells, lake).up.lake > 2500 and cell_at(pan.cells, rim).up.lake == 0
  expect cell_at(pan.cells, rim).up.height > cell_at(before.cells, rim).up.height + 500
}

// The mean height of the land that the butter lies on.
fn height_of_butter(pan: Pan) -> Int {
  cells_of(pan).sum(cell => Int(cell.butter) * cell.up.height) / total(pan, cell => cell.butter)
}

test "butter creeps down from a summit" {
  var pan = Pan(1)
  for _ in 0..60 {
    pan.creep([Pat { spot: pan.ranges[0].summit, angle: 0 }], Vec2.zero())
  }

  start = height_of_butter(pan)
  for _ in 0..60 { pan.creep([], Vec2.zero()) }
  expect height_of_butter(pan) < start - 1000
}

test "sixty hard landings in six pans leave a country that fits, and isn't burnt or all mountain" {
  set_time_limit(10m)
  var pan = Pan(3)
  for toss in 0..60 {
    pan.cells.update((_, _, edit cell) => cell.set_batter(5000))
    for _ in 0..4 { pan.lie.spread() }
    for _ in 0..14 { pan.bake(1) }
    area = land_area(pan)
    pan.land(direction(F32(toss)) * 9, 1)
    expect land_area(pan) == area and is_within_reach(pan)

    if pan.lie.fills_pan() { pan.change_for_larger() }
    pan.plan_ranges(direction(F32(toss)), 1)
    pan.rumple(1)
  }

  expect pan.pans_outgrown == 6 and land_area(pan) > 15_000
  expect cells_of(pan).count(cell => cell.up.toast > 54_000) < land_area(pan) / 20
  expect cells_of(pan).count(cell => cell.up.height < 15_000) > land_area(pan) / 4
}
