// The brass porthole, and the weather that's seen through it.
import graphics { RenderPass }
import math { tau }
import shading {
  Rgb, Rgba, Vec2, Vec3, direction, floor, noise, rgb, round, sin, smoothstep, vec2, white,
}
import ../ship { Ship, view_outside }
import ./layout { Layout }
import ./outside { Sky }
import ./paint { ball_normal, coat, gleam, inside, lit, normal_of, shadow, shadow_cast, stamp }

// This is the share of the porthole's radius that's glass.
pub const glass_radius = 0.8

pub fn draw_porthole(edit pass: RenderPass, layout: Layout, ship: Ship) {
  (sky, tilt, radius) = (Sky(F32(ship.seconds()), ship.wind), ship.tilt, layout.porthole_radius)
  stamp(edit pass, layout.porthole, radius * 1.2, offset => {
    at = offset / radius
    below = shadow((at - shadow_cast * 0.06).length() - 1, 0.07, 0.6)
    framed = coat(below, frame_at(at), inside((at.length() - 1) * radius))
    if at.length() > glass_radius + 0.02 { return framed }
    coat(
      framed,
      glass_at(at / glass_radius, sky, tilt),
      inside((at.length() - glass_radius) * radius),
    )
  })
}

fn glass_at(at: Vec2, sky: Sky, tilt: Vec2) -> Rgb {
  seen = sky.color_at(view_outside(at + bend_of_spray(at, sky), tilt))
  reflection = smoothstep(0.16, 0.1, (at.x + at.y + 0.85).abs()) * 0.035
  seen.mix(white, reflection)
    * (1 - smoothstep(0.86, 1.12, (at - shadow_cast * 0.08).length()) * 0.7)
}

// In foul weather drops run down the glass, and each is a little lens.
fn bend_of_spray(at: Vec2, sky: Sky) -> Vec2 {
  column = floor(at.x * 6)
  run = at * 6 - vec2(0, sky.time * (0.15 + noise(vec2(column, 0))))
  luck = noise(run.map(floor))
  offset = run - run.map(floor) - vec2(0.3 + luck * 0.4, 0.5)
  size = (luck * sky.storm - 0.45) * 0.5
  if offset.length() < size { offset * -1.3 } else { Vec2.zero() }
}

fn frame_at(at: Vec2) -> Rgb {
  from_bolt = (at - direction(round(at.y.atan2(at.x) / tau * 8) * tau / 8) * 0.92) / 0.04
  if from_bolt.length() < 1 { return brass(ball_normal(from_bolt * 0.9)) }
  bead = sin(smoothstep(glass_radius - 0.02, 0.87, at.length()) * tau)
  climb = bead - smoothstep(0.965, 1, at.length()) * 1.3 - 0.16
  brass(normal_of(at * climb)) * (0.55 + smoothstep(1, 1.45, (from_bolt - 0.2).length()) * 0.45)
    * (0.9 + noise(vec2(at.length() * 170, at.x * 3)) * 0.15)
}

fn brass(normal: Vec3) -> Rgb {
  lit(rgb(0.58, 0.33, 0.08), normal) + gleam(normal, 22) * rgb(0.6, 0.5, 0.26)
}
