// A bubble that swells under the land, and bursts into a crater lake.
import math { tau }
import shading { Vec2, direction, mix, noise, smoothstep, sqrt }
import ./cell { Cell, keeps_land }
import ./coast { toast_of }
import ./flow { depth_of }
import ./grid { Cells, cell_at, spot_of }
import ./weather { chance }

const swelling_steps = 240

pub data Bubble { spot: Vec2, radius: F32, steps: i32 = 0 }

// Most bubbles are small, and most rise in the young land toward the coast.
pub fn Bubble.new(seed: u32, number: Int, heart: Vec2, reach: F32) -> Bubble {
  luck = List.filled_by(3, k => chance(seed, :bubble, number * 3 + k))
  Bubble {
    spot: heart + direction(luck[0] * tau) * (reach * mix(0.15, 0.76, sqrt(luck[1]))),
    radius: mix(0.026, 0.072, luck[2] * luck[2]),
  }
}

// This reaches 1 when it bursts.
pub fn Bubble.swelling(self) -> F32 { F32(@steps) / swelling_steps }

// A bubble needs some land over it, but can't lift a mountain.
pub inline fn Bubble.can_rise(self, cells: Cells) -> Bool {
  2500 < cell_at(cells, @spot).up.height < 24_000
}

// A cell after the burst, which throws up a toasted rim. The lake keeps to the level ground inside.
pub inline fn Bubble.cratered(self, cells: Cells, x: Int, y: Int) -> Cell {
  claim keeps_land(cells.at(x, y), result)

  var cell = cells.at(x, y)
  spot = spot_of(x, y)
  if (spot - @spot).length() > @radius * 2 or not @can_rise(cells) { return cell }

  distance = (spot - @spot).length() / @radius * mix(0.85, 1.15, noise(spot * 26))
  rim = smoothstep(0.5, 0, (distance - 1.05).abs())
  above_floor = F32(cell.up.height - cell_at(cells, @spot).up.height)
  cell.fill_lake(depth_of((1 - distance * distance) * 3000 - above_floor.abs() * 0.2))
  cell.raise(depth_of(rim * @radius * 55_000))
  cell.brown(toast_of(rim * 0.5), 0)
  cell
}
