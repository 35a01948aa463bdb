import ../testing/looks { Look, Place, level_land }
import ./land { land_color }

// The picture at one place, where the sea is drawn over the land.
fn under_batter(land: Survey, depth: F32, at: Vec2) -> Look {
  survey = Survey { ..land, batter: depth }
  Look(sea_color(survey, at, 0), land_color(survey, at).rgb())
}

// In millimeters, from none to opaque.
fn depths() -> List<F32> { List.filled_by(1001, k => F32(k) / 200) }

test "over the darkest land, a film that's halfway to cream in brightness is caramel, not gray" {
  looks = depths().map(depth => under_batter(level_land(1), depth, Vec2.zero()))
  (crust, sea) = (looks[0], looks[looks.size - 1])
  film = looks.min_by(look => (look.brightness * 2 - crust.brightness - sea.brightness).abs())
    else panic("there are depths")

  expect film.brightness.is_near((crust.brightness + sea.brightness) / 2, 0.04)
  expect film.saturation >= (crust.saturation + sea.saturation) / 2
}

test "over golden land and the darkest land, batter's hue is between the crust's and the sea's" {
  land = level_land(each(0.25, 1))
  looks = depths().map(depth => under_batter(land, depth, Vec2.zero()))
  expect looks.all(look => look.has_hue_between(looks[0], looks[looks.size - 1], 3))
}

test "the land shows through the shallows, but not through the deep" {
  (depth, shows) = each((F32(0.6), true), (F32(1.2), true), (F32(3), false))
  sunny = under_batter(level_land(0.8), depth, Vec2.zero())
  shaded = under_batter(Survey { ..level_land(0.8), shade: 1 }, depth, Vec2.zero())
  golden = under_batter(level_land(0.25), depth, Vec2.zero())
  expect (shaded.lightness < sunny.lightness - 0.005) == shows
  expect (sunny.lightness < golden.lightness - 0.05) == shows
}

test "no depth of batter turns any land gray, whatever its shade, its slope and its light" (
  place: Place,
) {
  looks = depths().map(depth => under_batter(place.land(), depth, place.at()))
  (land, sea) = (looks[0], looks[looks.size - 1])

  // A glint that's too bright for the screen has no true hue, so the darkest crust's stands in.
  crust = if land.brightness > 0.999 { under_batter(level_land(1), 0, place.at()) } else { land }
  for look in looks {
    expect look.grayness(land, sea) < 0.05
    expect look.has_hue_between(land, sea, 5) or look.has_hue_between(crust, sea, 5)
  }
}
