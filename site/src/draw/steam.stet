// Wisps of steam, which rise from the coast and billow when the pancake lands.
import gpu
import graphics { RenderPass }
import math { tau }
import shading { Quad, Rgb, Vec2, direction, exp, fract, noise, random, rgb, smoothstep }
import ../world { World }
import ./chart { Chart, Survey }
import ./land { stain_from_below }
import ./pose { Pose }

const wisp_count = 12

data Wisp { center: Vec2, radius: F32, thickness: F32, curl: F32 }

pub fn draw_steam(edit pass: RenderPass, world: World, chart: Chart, pose: Pose) {
  (heart, is_airborne) = (world.pan.heart(), world.cook.flight is not none)
  pass.draw_quads(
    gpu.Buffer.of(List.filled_by(wisp_count, k => Wisp(world, k))),
    :alpha,
    wisp => Quad.square(wisp.center, wisp.radius),
    (pixel, wisp) => {
      at = pixel.uv * 2 - 1
      threads =
        smoothstep(0.35, 0.95, noise(at * 2.5 + noise(at * 2 + wisp.curl) * 2.5 - wisp.curl))
      below = chart.survey(heart + pose.part_at(pixel.position_2d() - pose.center))
      steam_color(Survey { ..below, batter: if is_airborne { 0 } else { below.batter } })
        .with_alpha(threads * smoothstep(1, 0.1, at.length()).powi(2) * wisp.thickness)
    },
  )
}

// Steam is white over the iron and the sea, and takes on the warmth of the land.
fn steam_color(below: Survey) -> Rgb {
  rgb(1, 0.97, 0.92).mix(rgb(1, 0.88, 0.62), below.land_shown()) * stain_from_below(below)
}

// Steam rises straight up, so from the tilted deck it's seen to drift uphill.
fn Wisp.new(world: World, number: Int) -> Wisp {
  lives = F32(world.ship.seconds()) / 4 + F32(number) / wisp_count
  age = fract(lives)
  outward = direction(random(lives.to_int_clamped() *% wisp_count +% number) * tau)
  since_catch = F32(world.cook.since_catch)
  billow = smoothstep(0, 8, since_catch) * exp(-since_catch / 60)
  Wisp {
    center: outward * (world.pan.reach() * 0.9 + age * 0.2) - world.ship.tilt * age,
    radius: 0.15 + age * 0.3,
    thickness: age * (1 - age) * (0.45 + billow * 3),
    curl: age * 2 + F32(number) * 7,
  }
}
