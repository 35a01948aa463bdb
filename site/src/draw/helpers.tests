// Ways to judge a color, which the tests of the batter and the steam share.
import shading { Rgb, Rgba, Vec2, saturate }
import ./chart { Survey }

pub fn level_land(toast: F32) -> Survey {
  Survey {
    height: 8,
    toast,
    cover: 1,
    lake: 0,
    batter: 0,
    butter: 0,
    shade: 0,
    land_slope: Vec2.zero(),
    liquid_slope: Vec2.zero(),
  }
}

// A color on the screen, as a color picker gives it. `hue` is in degrees, from red at 0 to yellow
// at 60. `brightness` is that of its brightest channel, and `lightness` weighs all three.
pub data Look { hue: F32, saturation: F32, brightness: F32, lightness: F32 }

// `over` is premultiplied.
pub fn Look.new(over: Rgba, under: Rgb) -> Look {
  color = (over.rgb() + under * (1 - over.a)).map(saturate).to_srgb()
  (most, least) = (max(color.r, max(color.g, color.b)), min(color.r, min(color.g, color.b)))
  Look {
    hue: ((color.g - color.b) * 1.732).atan2(2 * color.r - color.g - color.b) * 57.3,
    saturation: (most - least) / most,
    brightness: most,
    lightness: color.r * 0.3 + color.g * 0.59 + color.b * 0.11,
  }
}

// This allows three degrees either way.
pub fn Look.has_hue_between(self, one: Look, other: Look) -> Bool {
  min(one.hue, other.hue) - 3 <= @hue <= max(one.hue, other.hue) + 3
}
