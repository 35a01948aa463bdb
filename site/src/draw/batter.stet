// The sea of raw batter.
import shading {
  Rgb, Rgba, Vec2, Vec3, fract, floor, mix, noise, rgb, sin, smoothstep, sqrt, transparent, vec2,
}
import ./chart { Survey, thinnest_batter_mm }
import ./land { stain_from_below }
import ./paint { gleam, normal_of, to_lamp }

const cream = rgb(0.95, 0.85, 0.6)
const custard = rgb(0.96, 0.76, 0.38)

pub fn wet_batter(normal: Vec3) -> Rgb { glossy(cream, normal) }

// Light soaks into batter, so its shaded side is golden and never gray.
fn glossy(color: Rgb, normal: Vec3) -> Rgb {
  (color * rgb(0.8, 0.64, 0.42)).mix(color, smoothstep(0.1, 0.92, normal.dot(to_lamp)))
    + gleam(normal, 90) * 0.45
}

// What's below shows through the shallows. `at` is measured from the middle of the pan.
pub fn sea_color(survey: Survey, at: Vec2, time: F32) -> Rgba {
  if survey.batter < thinnest_batter_mm { return transparent }

  // Ripples follow the depth, so they run ahead of each tide and bend around the capes.
  swirl = noise(at * 7 + time * 0.05)
  ripple = sin(sqrt(survey.batter) * 15 + swirl * 5) * 0.07
  deepening = survey.liquid_slope / (survey.liquid_slope.length() + 0.02)
  at_wall = at * smoothstep(0.955, 0.99, at.length()) * 0.6
  normal = normal_of(survey.liquid_slope + deepening * ripple + fizz(at, time) - at_wall)

  color = custard.mix(cream, smoothstep(0, 4, survey.batter))
  edge = 0.22 + noise(at * 17) * 0.25
  cover = smoothstep(edge, edge + 0.02 + survey.liquid_slope.length() * 0.3, survey.batter)
  (glossy(color, normal) * stain_from_below(survey)).opaque()
    * (cover * (1 - survey.cover * survey.clearness() * 0.5))
}

// The slope of the pinhead bubbles that swell and vanish all over the sea.
fn fizz(at: Vec2, time: F32) -> Vec2 {
  square = (at * 13).map(floor)
  (luck, other_luck) = (noise(square), noise(square + 40))
  radius = fract(time * (0.1 + luck * 0.15) + other_luck * 9) * (0.12 + luck * 0.2) - 0.1
  offset = at * 13 - square - 0.22 - vec2(fract(luck * 17), other_luck) * 0.56
  if radius < 0.02 { return Vec2.zero() }
  offset / radius * smoothstep(radius, radius * 0.75, offset.length()) * -1.1
}
