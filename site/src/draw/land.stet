// The cooked land, with its terraces and its toasted ranges.
import shading {
  Rgb, Rgba, Vec2, Vec3, fract, mix, noise, rgb, saturate, sin, smoothstep, sqrt, srgb, transparent,
  vec2, white,
}
import ./chart { Survey, snow_line_mm, thinnest_batter_mm, thinnest_lake_mm }
import ./paint { billows, gleam, lit, normal_of, to_lamp }

const just_set = srgb(0xfbe3a6)
const golden = srgb(0xeebf68)
const amber = srgb(0xd28f3e)
const chestnut = srgb(0xb0641f)
const mahogany = srgb(0x833a10)
const glowing_syrup = srgb(0xc9640a)
const dark_syrup = srgb(0x7c2a04)
const lit_butter = srgb(0xffeb86)
const shaded_butter = srgb(0xeeb42c)
pub const lit_snow = srgb(0xfffefb)
const half_lit_snow = srgb(0xf5e7c8)
const shaded_snow = srgb(0xe2c592)
const thin_snow = srgb(0xffd98f)

// These are in millimeters. A lake's shore fades in over this much depth.
const shore_depth = 0.25
const thinnest_glaze = 0.01

// The pancake's own color, which gets darker all the way from a toast of 0 to 1.
pub fn crust_color(toast: F32) -> Rgb {
  just_set
    .mix(golden, saturate(toast * 4))
    .mix(amber, saturate(toast * 4 - 1))
    .mix(chestnut, saturate(toast * 4 - 2))
    .mix(mahogany, saturate(toast * 4 - 3))
}

// White that's laid thinly over brown looks mauve. So whatever pale thing lets the land show
// through is multiplied by this, which is a few shades lighter than that land.
pub fn stain_from_below(survey: Survey) -> Rgb {
  syrup = smoothstep(thinnest_lake_mm, thinnest_lake_mm + shore_depth, survey.lake)
  darkness = max(survey.toast + survey.shade * 0.2, syrup)
  crust_color(darkness * survey.land_shown() * 0.6).over(just_set)
}

// `place` is measured from the pancake's heart, so that its crumb moves with it.
pub fn land_color(survey: Survey, place: Vec2) -> Rgba {
  if survey.cover < 0.3 { return transparent }
  crumb = vec2(
    noise(place.rotate(vec2(0.8, 0.6)) * 120),
    noise(place.rotate(vec2(0.28, 0.96)) * 120),
  ) - 0.5
  pore = smoothstep(0.55, 0.8, crumb.x + crumb.y)
  riser = riser_of(survey, crumb.x)

  normal = normal_of(survey.land_slope * (0.5 + riser * 1.3) + crumb * 0.11)
  lace = (billows(place * 34) - 0.5) * 0.2 + crumb.y * 0.04

  // The land's shape only reaches the light. A tint that followed it would fade as the land grew.
  color = crust_color(survey.toast + lace + pore * 0.14)

  // Light passes into a pancake and comes out warm, so its shadows are never gray.
  shaded = lit(color, normal) * white.mix(rgb(0.82, 0.68, 0.6), survey.shade)
  dry = shaded + gleam(normal, 28) * rgb(0.09, 0.07, 0.035)
  with_glacier(with_lake(with_snow(dry, survey, place), survey, place), survey, place).opaque()
    * smoothstep(0.35, 0.5, survey.cover)
}

// The chart blurs each cell into the next, so the snow is cut off again where the picture has low
// land, a lake, batter or butter.
fn with_snow(bare: Rgb, survey: Survey, place: Vec2) -> Rgb {
  if survey.snow <= 0 or survey.height <= snow_line_mm { return bare }
  if survey.lake >= thinnest_lake_mm or survey.batter >= thinnest_batter_mm { return bare }
  if survey.butter >= thinnest_glaze { return bare }
  grain = grain_at(place)
  normal = normal_of(survey.land_slope * 0.8 + (grain - 0.5) * 0.55)
  snow = speckle(powder(normal, survey.shade), survey.snow, grain)
  snow.rgb() + bare * (1 - snow.a)
}

pub fn grain_at(place: Vec2) -> Vec2 {
  vec2(noise(place.rotate(vec2(0.6, 0.8)) * 230), noise(place.rotate(vec2(0.96, 0.28)) * 370))
}

// Sugar has no gleam, and the light that passes into it comes out warm.
pub fn powder(normal: Vec3, shade: F32) -> Rgb {
  light = smoothstep(-0.35, 0.9, normal.dot(to_lamp)) * (1 - shade * 0.2)
  shaded_snow.mix(half_lit_snow, saturate(light * 2)).mix(lit_snow, saturate(light * 2 - 1))
}

// Sugar thins into specks, which are golden where the crust shows through them.
pub fn speckle(color: Rgb, thickness: F32, grain: Vec2) -> Rgba {
  cover = smoothstep(0, 0.4, sqrt(thickness) * 1.35 - smoothstep(0.3, 1.6, grain.x + grain.y))
  thin_snow.mix(color, cover * cover).opaque() * cover
}

// A crater's lake is syrup, which glows in the middle and is shaded by the rim.
fn with_lake(dry: Rgb, survey: Survey, place: Vec2) -> Rgb {
  depth = survey.lake - thinnest_lake_mm
  if depth < 0 { return dry }
  syrup = dark_syrup.mix(glowing_syrup, smoothstep(0, 2.4, depth))
  normal = normal_of(survey.land_slope * smoothstep(2.2, 0, depth) * 0.9 + noise(place * 45) * 0.1)
  dry.mix(syrup + gleam(normal, 110) * 0.9, smoothstep(0, shore_depth, depth))
}

// Thick butter is solid, with crevasses across its slope. Around it is a glaze where it has melted.
fn with_glacier(bare: Rgb, survey: Survey, place: Vec2) -> Rgb {
  if survey.butter < thinnest_glaze { return bare }
  crevasse = smoothstep(0.3, 1, sin(survey.height * 3.2 + noise(place * 50) * 4))
  normal = normal_of(survey.land_slope * (0.25 + crevasse * 0.15) + survey.liquid_slope * 0.8)
  glazed = bare * rgb(1, 0.88, 0.4) + gleam(normal, 70) * 0.5
  solid = smoothstep(0.25, 0.4, survey.butter) * 0.5 + smoothstep(0.4, 1.3, survey.butter) * 0.47
  bare.mix(glazed, smoothstep(thinnest_glaze, 0.2, survey.butter)).mix(fresh_butter(normal), solid)
}

pub fn fresh_butter(normal: Vec3) -> Rgb {
  shaded_butter.mix(lit_butter, smoothstep(0.2, 0.95, normal.dot(to_lamp)))
    + gleam(normal, 60) * 0.3
}

// Slopes are drawn as flights of terraces. This is 1 on the face of a step, and 0 on its tread.
fn riser_of(survey: Survey, roughness: F32) -> F32 {
  root = sqrt(max(survey.height, 0) + 2)
  steps_per_cell = survey.land_slope.length() * 1.5 / root + 0.004
  cells_away = (fract(root * 3) - 0.5).abs() / steps_per_cell + roughness * 0.4

  // On a cliff the steps would be too close together to see.
  smoothstep(0.95, 0.15, cells_away) * smoothstep(0.5, 0.25, steps_per_cell)
}
