// The pan and all that's in it. Its cells stay on the GPU, where each of these loops runs.
import gpu
import math { tau }
import shading { Vec2, direction, noise, smoothstep, vec2 }
import ./bubble { Bubble }
import ./butter { Pat, crept }
import ./cell { Cell }
import ./coast { Climate, baked, first_land, with_shoreline }
import ./flow { Depth, depth_of }
import ./grid {
  Cells, KeptCells, bare_cells, cell_at, cells_across, is_in_pan, middle, pan_radius, spot_of,
}
import ./ground { Ground }
import ./lie { Lie }
import ./ranges { Landing, Range }
import ./regrid { in_larger_pan }
import ./tide { next_batter }
import ./turnover { Turnover }
import ./weather { chance }

// The cook keeps enough batter in the pan to cover its bare iron to this depth.
const sea_depth = 2400

// A cell's next state depends on its neighbors, so the two grids take turns. `shortfall` holds one
// number, which is how much batter the ladle has to bring.
//
// Turning the cells would blur the land, so the grid turns with the pancake instead, and `heading`
// is its angle in the picture. `side` is 1 while the first face is up, and -1 for the other.
// `ranges` are those of the latest landing.
pub type Pan {
  pub readonly cells: Cells,
  pub readonly lie: Lie = Lie(),
  pub readonly heading: F32 = 0.0,
  pub readonly side: F32 = 1.0,
  pub readonly ranges: List<Range> = [],
  pub readonly pans_outgrown: Int = 0,
  seed: u32,
  tosses: Int = 0,
  spare: Cells,
  shortfall: gpu.Buffer<F32>,
  pattern: Vec2,
}

pub fn Pan.empty(seed: u32) -> Pan {
  pattern = vec2(chance(seed, :terrain, 0), chance(seed, :terrain, 1)) * 100
  Pan {
    seed,
    cells: bare_cells(),
    spare: bare_cells(),
    shortfall: gpu.Buffer.of([F32(0)]),
    pattern,
  }
}

// A pan with a small island in it, and a sea around that.
pub fn Pan.new(seed: u32) -> Pan {
  var pan = Pan.empty(seed)
  climate = pan.climate(0.4)
  pan.plan_ranges(direction(chance(seed, :terrain, 2) * tau), 0.8)
  range = pan.ranges[0]
  pan.cells.update((x, y, edit cell) => {
    if not is_in_pan(x, y) { return }
    cell = first_land(spot_of(x, y), climate, range)
    from_middle = (spot_of(x, y) - vec2(-0.16, 0.04)).length() + noise(spot_of(x, y) * 3) * 0.2
    level = smoothstep(0.92, 0.8, from_middle) * sea_depth * 2
    cell.set_batter(depth_of(level - F32(cell.up.height)))
  })

  pan
}

pub fn Pan.heart(self) -> Vec2 { vec2(F32(@lie.x), F32(@lie.y)) / pan_radius }

pub fn Pan.reach(self) -> F32 { F32(@lie.reach) / pan_radius }

pub fn Pan.to_picture(self, spot: Vec2) -> Vec2 { spot.rotate(direction(@heading)) }

pub fn Pan.from_picture(self, at: Vec2) -> Vec2 { at.rotate(direction(-@heading)) }

fn Pan.climate(self, wind: F32) -> Climate {
  Climate { heart: @heart(), reach: @reach(), wind, side: @side, pattern: @pattern }
}

// Replaces each cell with one that's worked out from the cells as they were.
inline fn Pan.advance(edit self, next: pure fn(Cells, Int, Int) -> Cell) {
  @spare.update((x, y, edit cell) => { cell = next(@cells, x, y) })
  swap(edit @cells, edit @spare)
}

pub fn Pan.flow(edit self, tilt: Vec2, has_land: Bool = true) {
  ground = Ground(@from_picture(tilt), has_land)
  @advance((cells, x, y) => {
    var cell = cells.at(x, y)
    cell.set_batter(next_batter(cells, x, y, ground))
    cell
  })
}

pub fn Pan.bake(edit self, wind: F32) {
  climate = @climate(wind)
  @advance((cells, x, y) => baked(cells, x, y, climate))
}

pub fn Pan.turn_tide(edit self) { @advance((cells, x, y) => with_shoreline(cells, x, y)) }

pub fn Pan.let_coast_spread(edit self) { @lie.spread() }

pub fn Pan.burst(edit self, bubble: Bubble) {
  @advance((cells, x, y) => bubble.cratered(cells, x, y))
}

pub fn Pan.creep(edit self, pats: [Pat], tilt: Vec2) {
  for pat in pats {
    @cells.update((x, y, edit cell) => pat.feed(edit cell, spot_of(x, y)))
  }

  ground = Ground(@from_picture(tilt), true)
  @advance((cells, x, y) => crept(cells, x, y, ground))
}

// Sees how much batter the sea is short of. However often it's ladled, the pan then can't flood.
pub fn Pan.fill_ladle(edit self) {
  rows = gpu.Buffer.filled_by(cells_across, y => {
    var missing: F32 = 0
    for x in 0..cells_across {
      cell = @cells.at(x, y)
      if is_in_pan(x, y) and not cell.is_land() { missing += sea_depth }
      missing -= F32(cell.batter)
    }

    missing
  })

  @shortfall.each((_, edit total) => {
    total = 0
    for missing in rows.items() { total += missing }
  })
}

// The height of the highest land, as one number that stays on the GPU.
pub fn Pan.summit(self) -> gpu.Buffer<Depth> {
  rows = gpu.Buffer.filled_by(cells_across, y => {
    var highest: Depth = 0
    for x in 0..cells_across { highest = max(highest, @cells.at(x, y).up.height) }
    highest
  })

  gpu.Buffer.filled_by(1, _ => {
    var highest: Depth = 0
    for height in rows.items() { highest = max(highest, height) }
    highest
  })
}

const splash_radius: F32 = 0.12

// The volume of a splash that's one micron deep in the middle.
const splash_volume = 0.94 * (splash_radius * pan_radius).powi(2)

// Pours a share of the ladleful on a place in the picture.
pub fn Pan.pour(edit self, at: Vec2, share: F32) {
  spot = @from_picture(at)
  @cells.update((x, y, edit cell) => {
    splash = smoothstep(splash_radius, 0, (spot_of(x, y) - spot).length())
    if splash == 0 or not is_in_pan(x, y) { return }
    poured = max(@shortfall.items()[0], 0) * share
    cell.set_batter(depth_of(F32(cell.batter) + poured * splash / splash_volume))
  })
}

// The pancake comes down on its other face, with its heart at a place in the picture. Each cell of
// land moves whole to a new square, and the sea stays where it was in the picture.
pub fn Pan.land(edit self, at: Vec2, twist: F32) {
  claim @lie.reach == old @lie.reach

  (before, old_heading) = (copy @lie, copy @heading)
  (@heading, @side) = ((twist - @heading).floor_mod(tau), -@side)
  @tosses += 1
  heart = (@from_picture(at) * pan_radius).map(F32.round)
  @lie.catch_at(heart.x.to_int_clamped(), heart.y.to_int_clamped())

  turnover = Turnover(before, @lie)
  sea_turn = direction(@heading - old_heading)
  @advance((cells, x, y) => {
    sea = if is_in_pan(x, y) { cell_at(cells, spot_of(x, y).rotate(sea_turn)).batter } else { 0 }
    turnover.landed(cells, x, y, sea)
  })
}

// Chooses where the pancake will fold, after a landing that skidded this way in the picture.
pub fn Pan.plan_ranges(edit self, skid: Vec2, force: F32) {
  way = @from_picture(skid).normalize() else vec2(1, 0)
  @ranges = Landing { heart: @heart(), reach: @reach(), skid: way, force }.ranges(@seed, @tosses)
}

// Raises those ranges by a share of their height.
pub fn Pan.rumple(edit self, share: F32) {
  for range in @ranges {
    @cells.update((x, y, edit cell) => range.lift(edit cell, spot_of(x, y), share))
  }
}

// The sea is left behind in the old pan.
pub fn Pan.change_for_larger(edit self) {
  (heart_x, heart_y) = (i32(middle + @lie.x), i32(middle + @lie.y))
  @advance((cells, x, y) => in_larger_pan(cells, x, y, heart_x, heart_y))
  @lie = @lie.in_larger_pan()
  @pans_outgrown += 1
}

pub fn Pan.meters_across(self) -> F64 { 0.28 * (4.0 / 3.0).powi(@pans_outgrown) }

// A pan that has been fetched from the GPU. It needs no `spare`, which is written before it's read.
pub data KeptPan {
  cells: KeptCells,
  lie: Lie,
  heading: F32,
  side: F32,
  ranges: List<Range>,
  pans_outgrown: Int,
  seed: u32,
  tosses: Int,
  shortfall: List<F32>,
  pattern: Vec2,
}

pub fn Pan.kept(self) -> KeptPan {
  // Nothing that's off the GPU is left out, even a field that's added later.
  claim identical(result.around(@cells, @spare, @shortfall), self)

  KeptPan {
    cells: await KeptCells.of_grid(@cells),
    lie: @lie,
    heading: @heading,
    side: @side,
    ranges: @ranges,
    pans_outgrown: @pans_outgrown,
    seed: @seed,
    tosses: @tosses,
    shortfall: await @shortfall.read(),
    pattern: @pattern,
  }
}

pub fn KeptPan.resumed(self) -> Pan? {
  cells = try @cells.to_grid()
  @around(cells, cells, gpu.Buffer.of(@shortfall))
}

fn KeptPan.around(
  self,
  take cells: Cells,
  take spare: Cells,
  take shortfall: gpu.Buffer<F32>,
) -> Pan {
  Pan {
    cells,
    lie: @lie,
    heading: @heading,
    side: @side,
    ranges: @ranges,
    pans_outgrown: @pans_outgrown,
    seed: @seed,
    tosses: @tosses,
    spare,
    shortfall,
    pattern: @pattern,
  }
}
