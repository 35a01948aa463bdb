// The sea of raw batter.
import shading { Rgb, Rgba, Vec2, Vec3, fract, floor, mix, noise, rgb, smoothstep, vec2 }
import ./chart { Survey }
import ./paint { coat, gleam, lit, normal_of }

const cream = rgb(0.95, 0.85, 0.6)
const custard = rgb(0.96, 0.76, 0.38)

pub fn wet_batter(normal: Vec3) -> Rgb { glossy(cream, normal) }

// Light soaks into batter, so its shaded side is never dark.
fn glossy(color: Rgb, normal: Vec3) -> Rgb {
  lit(color, normal).mix(color, 0.3) + gleam(normal, 90) * 0.4
}

// Paints the batter over the land or the iron. What's below shows through the shallows.
pub fn add_sea(under: Rgba, survey: Survey) -> Rgba {
  if survey.batter < 0.1 { return under }
  color = custard.mix(cream, smoothstep(0, 3, survey.batter))
  cover = smoothstep(0.26, 0.36, survey.batter) * mix(0.6, 1, smoothstep(0.3, 1.6, survey.batter))
  coat(under, glossy(color, normal_of(survey.liquid_slope)), cover)
}
