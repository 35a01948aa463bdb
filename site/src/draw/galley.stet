// The room around the pan: the tiled range, its burner and the ship's wall.
import math { tau }
import shading {
  Rgb, Vec2, cos, direction, exp, floor, fract, noise, rgb, round, sin, smoothstep, srgb, vec2,
}
import ./layout { Layout }
import ./paint { ball_normal, from_line, gleam, inside, lit, normal_of, outside_box }

const glaze = srgb(0xefe9dc)
const cobalt = srgb(0x4f86b8)
const grout = srgb(0xb5aa98)
const hull_paint = srgb(0x17404e)
const teak = srgb(0x8a5428)

// `lamp` is where the hanging lamp's light falls, which swings downhill as the ship tilts.
pub data Galley { layout: Layout, lamp: Vec2, tile_size: F32, time: F32 }

pub fn Galley.color_at(self, at: Vec2) -> Rgb {
  past_rail = at.dot(@layout.to_wall) - @layout.wall_distance
  room = if past_rail > 0 { @wall(at, past_rail) } else { @with_burner(@tiles(at), at) }
  grain = noise(vec2(at.cross(@layout.to_wall) * 3, past_rail * 150))
  rail = lit(
    teak * (0.7 + grain * 0.5),
    ball_normal(@layout.to_wall * (past_rail * 30).clamp(-0.9, 0.9)),
  )
  (room * (1 - exp(-past_rail.abs() * 16) * 0.7)).mix(rail, inside(past_rail.abs() - 0.028))
}

fn Galley.wall(self, at: Vec2, past_rail: F32) -> Rgb {
  paint = hull_paint
    * (0.6 + exp(-(at - @layout.porthole).length_squared()) * 0.8 + noise(at * 120) * 0.06)
  rivet = vec2(past_rail - 0.075, (fract(at.cross(@layout.to_wall) * 7) - 0.5) / 7) / 0.013
  paint.mix(lit(paint * 2.2, ball_normal(rivet)), smoothstep(1.1, 0.9, rivet.length()))
}

// Each tile has a compass rose, and a quarter of a ring at each corner.
fn Galley.tiles(self, at: Vec2) -> Rgb {
  tile = (at / @tile_size).map(floor)
  within = at / @tile_size - tile - 0.5
  points = cos(within.y.atan2(within.x + 1e-6) * 4)
  rose = within.length() - 0.07 - points.powi(4) * (0.12 + points * 0.05)
  from_corner = (within.abs() - 0.5).length()
  design = min(rose, min((from_corner - 0.2).abs() - 0.012, from_corner - 0.12))

  color = glaze.mix(cobalt, inside(design * @tile_size) * (0.7 + noise(at * 40) * 0.3))
    * (0.92 + noise(tile) * 0.1)
  joint = inside(-outside_box(within, vec2(0.488, 0.488), 0.04) * @tile_size)
  pool = exp(-(at - @lamp).length_squared() * 0.38)
  color.mix(grout, joint) * (rgb(0.13, 0.13, 0.15) + rgb(0.95, 0.86, 0.74) * pool)
}

// Most of the burner only shows when the cook moves the pan.
fn Galley.with_burner(self, tiles: Rgb, at: Vec2) -> Rgb {
  if at.length() > 1.25 { return tiles }
  angle = at.y.atan2(at.x + 1e-6)
  arm = direction(round(angle / tau * 6) * tau / 6)
  from_arm = from_line(at, arm * 0.3, arm * 1.18)
  normal = ball_normal(from_arm / 0.04)

  jet = sin(angle * 18).abs() * (0.2 + noise(vec2(angle * 9, @time * 9)) * 0.1) + 0.03
  flame = smoothstep(1, 0, (at.length() - 0.55) / jet) * smoothstep(0.54, 0.56, at.length())
  plate = tiles.mix(rgb(0.02, 0.02, 0.024), inside(at.length() - 0.98))
  (plate + rgb(0.03, 0.22, 1) * flame + rgb(0.3, 0.5, 0.2) * flame.powi(6)).mix(
    lit(rgb(0.02, 0.02, 0.02), normal) + gleam(normal, 20) * 0.1,
    inside(from_arm.length() - 0.036),
  )
}
