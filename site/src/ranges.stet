// The mountain ranges that a pancake rumples into when it lands askew.
import math { tau }
import shading { Vec2, direction, exp, mix, noise, smoothstep, vec2 }
import ./cell { Cell, keeps_land }
import ./flow { depth_of, max_depth }
import ./weather { chance }

// `summit` is a spot, and `along` is the way that the ridge runs. `height` is in microns.
pub data Range { summit: Vec2, along: Vec2, half_length: F32, height: F32, pattern: Vec2 }

// `skid` is the way that the pancake was sliding, and `force` is from 0 to 1.
pub data Landing { heart: Vec2, reach: F32, skid: Vec2, force: F32 }

// The leading edge stops first, so the main range rises behind it, across the skid. A lower one
// buckles up somewhere on the other side.
pub fn Landing.ranges(self, seed: u32, tosses: Int) -> List<Range> {
  List.filled_by(2, k => {
    luck = List.filled_by(4, n => chance(seed, :range, (tosses * 2 + k) * 4 + n))
    outward = @skid.rotate(direction((F32(k) * 0.5 + (luck[0] - 0.5) * 0.3) * tau))
    Range {
      summit: @heart + outward * (@reach * mix(0.3, 0.62, luck[1])),
      along: outward.perpendicular().rotate(direction(luck[2] - 0.5)),
      half_length: @reach * mix(0.42, 0.6, luck[3]) * (1 - F32(k) * 0.35),
      height: @force * (44_000 - F32(k) * 20_000),
      pattern: vec2(luck[2], luck[3]) * 100,
    }
  })
}

// Lifts a cell by a share of the range's height. Thin shores and high peaks both fold less, so no
// number of tosses makes a cliff of the coast or a plateau of the mountains.
pub fn Range.lift(self, edit cell: Cell, spot: Vec2, share: F32) {
  claim keeps_land(old cell, cell)

  if not cell.is_land() { return }
  height = F32(cell.up.height)
  shape = @shape_at(spot)
  headroom = mix(0.3, 1.1, shape) - height / max_depth
  cell.raise(
    depth_of(@height * shape * share * smoothstep(0, 9000, height) * smoothstep(0, 0.4, headroom))
  )
}

// A curved crest with spurs and valleys down both sides, from 0 at its foot to nearly 1.
fn Range.shape_at(self, spot: Vec2) -> F32 {
  offset = spot - @summit
  along = offset.dot(@along) + (noise(offset * 11 + @pattern) - 0.5) * 0.05
  across = offset.cross(@along) + along * along * 0.8 + (noise(offset * 6 - @pattern) - 0.5) * 0.13
  spurs = crease(vec2(along * 15, across * 6) + @pattern) * 0.7
    + crease(vec2(along + across, along - across) * 19 + @pattern) * 0.3

  flank = exp(-across.abs() / mix(0.04, 0.13, spurs)) * smoothstep(0.26, 0.08, across.abs())
  flank * mix(0.6, 1, spurs) * smoothstep(1.25, 0.3, along.abs() / @half_length)
}

// Noise whose tops are sharp ridges.
fn crease(at: Vec2) -> F32 { 1 - (noise(at) * 2 - 1).abs() }
