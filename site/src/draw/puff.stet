// The puff of sugar that a toss shakes off the peaks.
import gpu
import graphics { RenderPass }
import math { tau }
import shading { Vec2, direction, random, smoothstep }
import ../grid { cells_across, spot_of }
import ../sugar { full_snow }
import ../world { World }
import ./flurries { Flurry, draw_flurries }

const cells_apart = 5
const flurries_across = cells_across / cells_apart

// It has cleared by this far through the flight.
const cleared_at = 0.6

pub fn draw_puff(edit pass: RenderPass, world: World) {
  if puff_of(world) is some(flurries) { draw_flurries(edit pass, flurries) }
}

// A flurry flies out from each place that had snow. The land's cells don't move until the catch.
fn puff_of(world: World) -> gpu.Buffer<Flurry>? {
  (flight, snow) = (try world.cook.flight, world.sugar.shaken_off)
  age = flight.progress() / cleared_at
  if snow.is_gone() or age >= 1 { return none }
  (heart, heading, summit) = (world.pan.heart(), direction(world.pan.heading), world.pan.summit())
  (center, spread) = (flight.position(), 1 - (1 - age).powi(3))
  gpu.Buffer.filled_by(flurries_across * flurries_across, k => {
    (x, y) = (k % flurries_across * cells_apart, k / flurries_across * cells_apart)

    // The sea runs under a pancake that's in the air, and doesn't wet it.
    var cell = world.pan.cells.at(x, y)
    cell.set_batter(0)
    depth = F32(snow.on(cell, summit.items()[0])) / full_snow
    scatter = direction(random(k) * tau) * (random(-k) * 0.25)
    place = (spot_of(x, y) - heart).rotate(heading)
    Flurry {
      center: center + place + (place * 0.8 + scatter) * spread,
      radius: if depth > 0 { 0.035 + spread * 0.13 } else { 0 },
      thickness: depth * smoothstep(1, 0.35, age) * (1 - spread * 0.87),
      pattern: random(k) * 50,
    }
  })
}
