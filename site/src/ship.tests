fn is_sea(x: F32, y: F32, tilt: Vec2) -> Bool { view_outside(vec2(x, y), tilt).y > 0 }

test "the sea stands higher on the downhill side of the porthole" {
  expect is_sea(0.8, 0, vec2(0.1, 0)) and not is_sea(-0.8, 0, vec2(0.1, 0))
  expect is_sea(-0.8, 0, vec2(-0.1, 0)) and not is_sea(0.8, 0, vec2(-0.1, 0))
}

test "the horizon rises when the bow dips" {
  expect is_sea(0, -0.1, vec2(0, -0.1)) and not is_sea(0, 0.1, vec2(0, 0.1))
}

test "a gale rolls the ship much further than a calm does" {
  var ship = Ship(each(1, 2, 3)), in_calm: F32 = 0, in_gale: F32 = 0
  for _ in 0..400 * steps_per_second {
    ship.step(Vec2.zero())
    if ship.wind < 0.1 { in_calm = max(in_calm, ship.tilt.x) }
    if ship.wind > 0.9 { in_gale = max(in_gale, ship.tilt.x) }
  }

  expect 0.05 < in_calm < in_gale / 2.5
}

test "the helm holds the ship over in any weather, and can't capsize it" {
  var ship = Ship(1)
  for step in 0..400 * steps_per_second {
    ship.step(vec2(-50, 0))
    if step > 120 { expect -0.35 < ship.tilt.x < -0.1 }
  }
}

test "voyage 12 always has the same weather, whoever is at the helm" {
  helm = each(Vec2.zero(), vec2(1, -1))
  var ship = Ship(12), winds = List<Text>()
  for step in 0..400 * steps_per_second {
    if step % (80 * steps_per_second) == 0 { winds.push(ship.wind.to_fixed(2)) }
    ship.step(helm)
  }

  expect winds == ["0.44", "0.62", "0.66", "0.99", "0.06"]
}

test "the swell pitches the ship both ways, as well as rolling it" {
  var ship = Ship(1), pitches = List<F32>()
  for _ in 0..15 * steps_per_second {
    ship.step(Vec2.zero())
    pitches.push(ship.tilt.y)
  }

  expect pitches.any(pitch => pitch > 0.05) and pitches.any(pitch => pitch < -0.05)
}

test "the tide turns whenever the deck rolls through level" {
  var ship = Ship(1), turns = 0
  for _ in 0..22 * steps_per_second {
    ship.step(Vec2.zero())
    if not ship.is_tide_turning() { continue }
    turns += 1
    expect ship.tilt.x.abs() < 0.001
  }

  expect turns == 4
}
