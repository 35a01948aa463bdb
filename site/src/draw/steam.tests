import shading { transparent }
import ../testing/looks { Look, Place, level_land }
import ./batter { sea_color }
import ./land { land_color }

// From none to the thickest billow of a landing.
fn thicknesses() -> List<F32> { List.filled_by(81, k => F32(k) / 100) }

test "a wisp of steam on the darkest land isn't mauve" {
  dry = land_color(level_land(1), Vec2.zero()).rgb()
  expect Look(steam_color(level_land(1)).opaque() * 0.08, dry).saturation > 0.7
}

test "no thickness of steam turns any land gray" (place: Place) {
  (land, at) = (place.land(), place.at())
  dry = land_color(land, at).rgb()
  cream = Look(sea_color(Survey { ..land, batter: 5 }, at, 0), dry)
  for thickness in thicknesses() {
    steamy = Look(steam_color(land).opaque() * thickness, dry)
    expect steamy.grayness(Look(transparent, dry), cream) < 0.15
  }
}

test "steam is white over the bare iron" {
  color = steam_color(Survey { ..level_land(0), height: 0, cover: 0 })
  expect color.b > 0.9 and color.r > 0.9
}
