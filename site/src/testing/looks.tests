// Ways to judge a color, for the tests of the land, the batter and the steam.
import shading { Rgb, Rgba, Vec2, mix, saturate, vec2 }
import ../draw/chart { Survey }

pub fn level_land(toast: F32) -> Survey {
  Survey {
    height: 8,
    toast,
    cover: 1,
    lake: 0,
    batter: 0,
    butter: 0,
    shade: 0,
    land_slope: Vec2.zero(),
    liquid_slope: Vec2.zero(),
  }
}

// Any place on the land, for a test to generate.
pub data Place { x: i8, y: i8, toast: u8, shade: u8, slope: (i8, i8), is_lake: Bool }

pub fn Place.at(self) -> Vec2 { vec2(F32(@x), F32(@y)) / 200 }

pub fn Place.land(self) -> Survey {
  Survey {
    ..level_land(F32(@toast) / 255),
    shade: F32(@shade) / 255,
    lake: if @is_lake { 2 } else { 0 },
    land_slope: vec2(F32(@slope.0), F32(@slope.1)) / 100,
  }
}

// A color on the screen, as a color picker gives it. `hue` is in degrees, from red at 0 to yellow
// at 60. `brightness` is that of its brightest channel, and `lightness` weighs all three.
pub data Look { hue: F32, saturation: F32, brightness: F32, lightness: F32 }

// `over` is premultiplied.
pub fn Look.new(over: Rgba, under: Rgb) -> Look {
  color = (over.rgb() + under * (1 - over.a)).map(saturate).to_srgb()
  (most, least) = (max(color.r, max(color.g, color.b)), min(color.r, min(color.g, color.b)))
  Look {
    hue: ((color.g - color.b) * 1.732).atan2(2 * color.r - color.g - color.b) * 57.3,
    saturation: (most - least) / most,
    brightness: most,
    lightness: color.r * 0.3 + color.g * 0.59 + color.b * 0.11,
  }
}

pub fn Look.has_hue_between(self, one: Look, other: Look, degrees_to_spare: F32) -> Bool {
  min(one.hue, other.hue) - degrees_to_spare <= @hue <= max(one.hue, other.hue) + degrees_to_spare
}

// White is neither, and anything darker has to be the more golden for it.
pub fn Look.is_gray_or_mauve(self) -> Bool {
  not (15 <= @hue <= 60) or @saturation < min((1 - @brightness) * 1.5, 0.4)
}

// A color between brown and cream looks gray if it has lost more of the brown's saturation than it
// has gained of the cream's lightness. This is by how much. Pale land has no brown to lose.
pub fn Look.grayness(self, land: Look, cream: Look) -> F32 {
  if land.lightness > cream.lightness - 0.25 { return 0 }
  progress = saturate((@lightness - land.lightness) / (cream.lightness - land.lightness))
  mix(land.saturation, cream.saturation, progress) - @saturation
}
