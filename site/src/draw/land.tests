import shading { Vec2, saturate, vec2 }
import ../cell { solid_height }
import ../testing/looks { Look, Place, level_land }
import ./paint { shadow }

test "more toast is never drawn paler" {
  for k in 0..120 {
    (less, more) = (crust_color(F32(k) / 100), crust_color(F32(k + 1) / 100))
    expect more.r <= less.r and more.g <= less.g and more.b <= less.b
  }
}

// How level, dry land is drawn, in the lamp's full light.
fn drawn(microns: Int, toast: F32, place: Vec2) -> Rgb {
  survey = Survey {
    height: F32(microns) / 1000,
    toast,
    cover: saturate(F32(microns) / F32(2 * solid_height)),
    lake: 0,
    batter: 0,
    butter: 0,
    shade: 0,
    land_slope: Vec2.zero(),
    liquid_slope: Vec2.zero(),
  }

  land_color(survey, place).rgb()
}

test "a new shore isn't drawn paler once the coast has moved on" {
  expect drawn(2000, 0.1, Vec2.zero()).g <= drawn(800, 0.1, Vec2.zero()).g
}

test "in the same light, land is never drawn paler as it thickens and browns" (
  across: i8,
  down: i8,
  first_toast: u8,
  is_browning: Bool,
) {
  place = vec2(F32(across), F32(down)) / 128
  var toast = F32(first_toast) / 255
  var before = drawn(solid_height, toast, place)
  for microns in solid_height..=12_000 by 5 {
    if is_browning { toast = min(toast + 0.0002, 1) }
    after = drawn(microns, toast, place)
    expect after.r <= before.r and after.g <= before.g and after.b <= before.b
    before = after
  }
}

fn under_snow(land: Survey, snow: F32, at: Vec2) -> Look {
  Look(land_color(Survey { ..land, height: 30, snow }, at), white)
}

// How a patch of golden land looks at 400 places.
fn patch(snow: F32, land_slope: Vec2 = Vec2.zero()) -> List<Look> {
  land = Survey { ..level_land(0.4), land_slope }
  List.filled_by(400, k => under_snow(land, snow, vec2(F32(k % 20), F32(k / 20)) * 0.0137))
}

fn is_white(look: Look) -> Bool { look.saturation < 0.1 and look.brightness > 0.95 }

test "thick snow is white, and thin snow is a speckle on the crust" {
  expect patch(1).count(is_white) > 380 and patch(0).count(is_white) == 0
  expect 10 < patch(0.15).count(is_white) < 150
  expect patch(0.15).count(look => look.saturation > 0.5) > 150
}

test "snow is brighter on the side of a ridge that faces the lamp" {
  (sunny, shaded) = (patch(1, land_slope: vec2(1, 1)), patch(1, land_slope: vec2(-1, -1)))
  expect sunny.sum(look => look.lightness) / 400 > shaded.sum(look => look.lightness) / 400 + 0.08
}

test "no depth of snow is gray or mauve, whatever the land's shade, its slope and its light" (
  place: Place,
) {
  land = Survey { ..place.land(), lake: 0 }
  for k in 0..=200 {
    expect not under_snow(land, F32(k) / 200, place.at()).is_gray_or_mauve()
  }
}

test "snow isn't gray or mauve in the shadow of a pat, a bubble or the ladle" (place: Place) {
  for snow in [F32(0.1), 0.5, 1] {
    snowy = land_color(Survey { ..place.land(), height: 30, lake: 0, snow }, place.at()).rgb()
    for k in 0..=11 {
      expect not Look(shadow(-1, 0.1, F32(k) * 0.05, snow: snow), snowy).is_gray_or_mauve()
    }
  }
}

test "snow that the chart has blurred doesn't show on low land, a lake, batter, butter or iron" (
  place: Place,
) {
  peak = Survey { ..place.land(), height: 30, lake: 0 }
  for bare in [
    Survey { ..peak, height: 15 },
    Survey { ..peak, lake: 0.71 },
    Survey { ..peak, batter: 0.1 },
    Survey { ..peak, butter: 0.01 },
    Survey { ..peak, cover: 0.2 },
  ] {
    expect land_color(Survey { ..bare, snow: 1 }, place.at()) == land_color(bare, place.at())
  }
}
