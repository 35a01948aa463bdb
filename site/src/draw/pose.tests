import ../grid { cell_at, pan_radius }
import ../ship { Ship }

test "the picture doesn't jump when the pancake lands" {
  var cook = Cook(), pan = Pan(1), ship = Ship(1)
  tossed = copy pan
  cook.ask_for_toss(:viewer)
  for _ in 0..100 {
    ship.step(vec2(1, 0.5))
    _ = cook.step(edit pan, ship)
  }

  falling = Pose(pan, cook)
  expect cook.step(edit pan, ship) is not none
  landed = Pose(pan, cook)
  expect falling.shows_underside() and not landed.shows_underside()

  for k in 0..50 {
    at = direction(F32(k) * 2.4) * (F32(k) * 0.005)
    before = tossed.heart() + falling.part_at(at)
    after = cell_at(pan.cells, pan.heart() + landed.part_at(at + falling.center - landed.center))

    // The last step of the flight moves it by a cell or two.
    nearby = List.filled_by(25, n => before + vec2(F32(n % 5 - 2), F32(n / 5 - 2)) / pan_radius)
    expect nearby.any(spot => cell_at(tossed.cells, spot).down == after.up)
  }
}

test "however the ship leans, the pan is under the whole pancake as it falls, and so is a new pan" {
  (helm, tides) = (direction(F32(each(0..5)) * 1.3), each(39, 40))
  var cook = Cook(), pan = Pan.empty(1), ship = Ship(12)
  for _ in 0..tides { pan.let_coast_spread() }
  while ship.wind < 0.95 { ship.step(helm) }
  cook.ask_for_toss(:viewer)
  for _ in 0..100 {
    ship.step(helm)
    _ = cook.step(edit pan, ship)
  }

  falling = Pose(pan, cook)
  radius = pan.reach() * falling.scale
  expect (falling.center - pan_center(pan, cook)).length() + radius < 1

  expect cook.step(edit pan, ship) is not none
  expect (Pose(pan, cook).center - falling.center).length() < 0.02
  expect pan.reach().is_near(radius, 0.03)
}

test "a pancake that's tossed again at once sets off from where it lies" {
  var cook = Cook(), pan = Pan.empty(1), ship = Ship(1)
  cook.ask_for_toss(:viewer)
  loop {
    ship.step(vec2(1, 0))
    if cook.step(edit pan, ship) is not none { break }
  }

  cook.ask_for_toss(:viewer)
  var lying = Pose(pan, cook)
  while cook.flight is none {
    lying = Pose(pan, cook)
    _ = cook.step(edit pan, ship)
  }

  expect (Pose(pan, cook).center - lying.center).length() < 0.02
}

test "the pancake never jumps in the picture, however soon it's tossed again" {
  set_time_limit(5m)
  (helm, rest, tides) = (direction(F32(each(0..3)) * 2.1), each(0, 25, 60), each(0, 40))
  var cook = Cook(), pan = Pan.empty(1), ship = Ship(12), catches = 0
  for _ in 0..tides { pan.let_coast_spread() }
  while ship.wind < 0.95 { ship.step(helm) }
  while catches < 3 {
    before = Pose(pan, cook)
    if cook.since_catch >= rest { cook.ask_for_toss(:viewer) }
    ship.step(helm)
    if cook.step(edit pan, ship) is not none { catches += 1 }
    expect (Pose(pan, cook).center - before.center).length() < 0.025
  }
}
