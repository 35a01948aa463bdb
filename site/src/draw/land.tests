import shading { Vec2, saturate, vec2 }
import ../cell { solid_height }

test "more toast is never drawn paler" {
  for k in 0..120 {
    (less, more) = (crust_color(F32(k) / 100), crust_color(F32(k + 1) / 100))
    expect more.r <= less.r and more.g <= less.g and more.b <= less.b
  }
}

// How level, dry land is drawn, in the lamp's full light.
fn drawn(microns: Int, toast: F32, place: Vec2) -> Rgb {
  survey = Survey {
    height: F32(microns) / 1000,
    toast,
    cover: saturate(F32(microns) / F32(2 * solid_height)),
    lake: 0,
    batter: 0,
    butter: 0,
    shade: 0,
    land_slope: Vec2.zero(),
    liquid_slope: Vec2.zero(),
  }

  land_color(survey, place).rgb()
}

test "a new shore isn't drawn paler once the coast has moved on" {
  expect drawn(2000, 0.1, Vec2.zero()).g <= drawn(800, 0.1, Vec2.zero()).g
}

test "in the same light, land is never drawn paler as it thickens and browns" (
  across: i8,
  down: i8,
  first_toast: u8,
  is_browning: Bool,
) {
  place = vec2(F32(across), F32(down)) / 128
  var toast = F32(first_toast) / 255
  var before = drawn(solid_height, toast, place)
  for microns in solid_height..=12_000 by 5 {
    if is_browning { toast = min(toast + 0.0002, 1) }
    after = drawn(microns, toast, place)
    expect after.r <= before.r and after.g <= before.g and after.b <= before.b
    before = after
  }
}
