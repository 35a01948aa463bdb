// The view from the porthole. The horizon is at y = 0, and the glass has a radius of 1.
import math { tau }
import shading {
  Rgb, Vec2, cos, exp, floor, fract, mix, modulo, noise, rgb, sin, smoothstep, srgb, vec2, white,
}
import ./paint { billows }

const day_seconds = 600

// `sun_height` runs from -1 at midnight to 1 at noon. The other fields but `time` run from 0 to 1.
pub data Sky {
  time: F32,
  wind: F32,
  storm: F32,
  sun_height: F32,
  night: F32,
  high: Rgb,
  low: Rgb,
  water: Rgb,
  light: Rgb,
}

// A voyage begins in the morning, and its nights are short.
pub fn Sky.new(time: F32, wind: F32) -> Sky {
  sun_height = sin((time / day_seconds + 0.04) * tau)
  storm = smoothstep(0.45, 0.95, wind)
  (dusk, night) = (smoothstep(0.1, -0.4, sun_height), smoothstep(-0.45, -0.8, sun_height))
  Sky {
    time,
    wind,
    storm,
    sun_height,
    night,
    high: srgb(0x4a9be0)
      .mix(srgb(0x6a64a8), dusk)
      .mix(srgb(0x48566a), storm)
      .mix(srgb(0x0f1a3c), night),
    low: srgb(0xd4ecf4)
      .mix(srgb(0xffb070), dusk)
      .mix(srgb(0xaab6ba), storm * 0.85)
      .mix(srgb(0x52699a), night),
    water: srgb(0x1676a0)
      .mix(srgb(0x34508a), dusk)
      .mix(srgb(0x22535c), storm)
      .mix(srgb(0x0e2140), night),
    light: white.mix(srgb(0xffcba0), dusk * (1 - storm * 0.7)).mix(srgb(0x7f92c0), night),
  }
}

pub fn Sky.color_at(self, at: Vec2) -> Rgb {
  above = @with_gulls(@with_islands(@with_clouds(@heavens(at), at), at), at)
  above.mix(@sea(at), smoothstep(-0.005, 0.005, at.y)).mix(@light, @rain(at))
}

// The moon takes the sun's place at night.
fn Sky.heavens(self, at: Vec2) -> Rgb {
  from_orb = (at - vec2(0.3, 0.1 - (@sun_height + 0.55).abs().sqrt() * 0.58)).length()
  orb = smoothstep(0.1, 0.088, from_orb) * 1.5 + exp(-from_orb * 5) * mix(0.45, 0.1, @night)
  star = smoothstep(0.93, 0.99, noise(at * 55)) * @night
  @low.mix(@high, smoothstep(0.05, -0.6, at.y))
    + rgb(1, 0.88, 0.6) * ((orb + star * 0.7) * (1 - @storm))
}

fn Sky.with_clouds(self, clear: Rgb, at: Vec2) -> Rgb {
  overhead = vec2(at.x * 1.6, 2.4) / (max(-at.y, 0) + 0.35) + vec2(@time * 0.07, 0)
  cloud = billows(overhead) + @wind * 0.5 - 0.74
  color =
    @light.mix(@high.mix(@low, 0.35 - @storm * 0.3), smoothstep(0.02, 0.4, cloud + @storm * 0.1))
  clear.mix(
    color * (1 - @storm * 0.35),
    smoothstep(0, 0.09, cloud) * smoothstep(-0.03, -0.25, at.y),
  )
}

// Skerries slide by, and so, every so often, does a lighthouse.
fn Sky.with_islands(self, behind: Rgb, at: Vec2) -> Rgb {
  along = at.x + @time * 0.012
  from_tower = modulo(along + 2.4, 4) - 2
  hill = max(billows(vec2(along * 2.2, 5)) * 0.6 - 0.35, 0.06 - from_tower * from_tower * 1.6)
  tower = smoothstep(0.004, -0.004, max(from_tower.abs() - 0.026 - at.y * 0.06, -0.21 - at.y))
  paint = if fract(at.y * 13) < 0.5 { rgb(0.75, 0.1, 0.07) } else { white }
  lamp =
    exp(-vec2(from_tower, at.y + 0.21).length() * 28) * max(@night, @storm) * (1.3 + sin(@time * 2))
  behind
      .mix(paint * @light, tower)
      .mix((rgb(0.07, 0.2, 0.12) * @light).mix(@low, 0.15), smoothstep(-0.004, 0.004, at.y + hill))
    + rgb(1, 0.8, 0.4) * lamp
}

// Gulls follow the ferry in fair daylight.
fn Sky.with_gulls(self, behind: Rgb, at: Vec2) -> Rgb {
  var cover: F32 = 0
  for k in 1..=3 {
    gull = F32(k)
    wing = (
      at
        - vec2(sin(@time * 0.11 + gull * 2) * 1.1, cos(@time * 0.2 + gull) * 0.1 - 0.2 - gull * 0.1)
    ) * (8 + gull * 3)
    bend = wing.x.abs() * (0.7 + sin(@time * 5 + gull) * 0.35 - wing.x.abs() * 0.6)
    cover += smoothstep(0.14, 0.03, (wing.y + bend).abs()) * smoothstep(1, 0.7, wing.x.abs())
  }

  behind.mix(@high * 0.2, min(cover, 1) * (1 - max(@storm, @night)))
}

// Rows of waves, from the horizon to the bow. The wind heaps them up and whitens their crests.
fn Sky.sea(self, at: Vec2) -> Rgb {
  var color = @water.mix(@low, 0.12)
  for k in 1..=7 {
    row = F32(k)
    size = 0.03 + row * row * 0.0165
    phase = at.x * 2.6 / (size + 0.08) + @time * (1.5 - row * 0.07) + row * 7
    crest = (1 - sin(phase * 0.5).abs()).powi(2) * 0.6
      + noise(vec2(phase * 0.45, @time * 0.4 + row)) * 0.7
    depth = (at.y - size * (1.1 - crest * mix(0.04, 0.55, @wind))) / size
    froth = noise(vec2(phase * 3.5, depth * 22)) * 0.16 + 0.04
    foam = smoothstep(0.02, -0.02, depth - (crest * @wind * 2.2 - 0.4) * froth)
    wave = (@water * (1.25 - row * 0.09))
      .mix(@low, exp(-max(depth, 0) * 7) * 0.14)
      .mix(@light, foam * 0.8)
    color = color.mix(wave, smoothstep(0, 0.008, depth * size))
  }

  glitter = smoothstep(0.66, 0.9, noise(vec2(at.x * 16, at.y * 80 - @time * 1.5)))
  color + @light * (glitter * exp(-((at.x - 0.3) * 5).powi(2)) * (1 - @storm) * 0.7)
}

fn Sky.rain(self, at: Vec2) -> F32 {
  column = (at.x + at.y * 0.5) * 34
  streak = fract(at.y * 0.9 - @time * 2.2 + noise(vec2(floor(column), 3)) * 9)
  smoothstep(0.7, 1, streak) * smoothstep(0.25, 0, (fract(column) - 0.5).abs()) * @storm * @storm
    * 0.4
}
