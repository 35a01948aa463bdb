import shading { vec2 }
import ./pan { tiny_pan }
import ./testing/cells { land_area, total }

// Returns who tossed the pancake, and how many steps passed before it was caught.
fn until_catch(edit cook: Cook, edit pan: Pan, helm: Vec2) -> (Tosser, Int) {
  var ship = Ship(1)
  loop {
    ship.step(helm)
    if cook.step(edit pan, ship) is some(tosser) { return (tosser, ship.steps) }
  }
}

test "the cook moves the pan to catch all of a pancake, which lands on the downhill side" {
  helm = each(vec2(1, 0), vec2(-1, 0), vec2(0, 1))
  var cook = Cook(), pan = Pan(1)
  area = land_area(pan)
  cook.ask_for_toss(:viewer)

  expect until_catch(edit cook, edit pan, helm) == (:viewer, 101)
  expect land_area(pan) == area and pan.side == -1 and pan.heading != 0
  expect cook.pan_shift.dot(helm) > 0.05 and pan.to_picture(pan.heart()).dot(helm) > 0.05
}

test "a cook who is left alone ladles in a sea, and tosses within a minute" {
  var cook = Cook(), pan = Pan.empty(1)
  (tosser, steps) = until_catch(edit cook, edit pan, Vec2.zero())
  expect tosser == :cook and 1200 < steps < 3600
  expect total(pan, cell => cell.batter) > 0
}

test "the cook changes the pan only when the pancake fills it" {
  (tides, changes) = each((39, 0), (40, 1))
  var cook = Cook(), pan = Pan(1)
  for _ in 0..tides { pan.let_coast_spread() }
  cook.ask_for_toss(:viewer)
  _ = until_catch(edit cook, edit pan, Vec2.zero())
  expect pan.pans_outgrown == changes
}

// The land that's raised by a landing after so many steps in the pan, in microns over all cells.
fn raised_after(rest: Int) -> Int {
  var cook = Cook { since_catch: rest - 1 }, pan = Pan(1)
  cook.ask_for_toss(:viewer)
  _ = until_catch(edit cook, edit pan, Vec2.zero())
  before = total(pan, cell => cell.up.height)
  for _ in 0..settled_at { _ = cook.step(edit pan, Ship(1)) }
  total(pan, cell => cell.up.height) - before
}

test "every landing rumples, but a pancake that has barely rested rumples very little" {
  (barely, briefly) = (raised_after(settled_at + 1), raised_after(2 * steps_per_second))
  (rested, fully) = (raised_after(20 * steps_per_second), raised_after(54 * steps_per_second))
  expect (F64(fully) / 53_220_663.0).is_near(1.0, 0.001)
  expect 0 < barely < briefly < rested / 8 and rested < fully
}

// How many steps a pancake can lie in the pan between two tosses.
pub type Rest = Int where settled_at < it <= toss_at
pub type Rests = List<Rest> where it.size <= 12

// Taps so that the pancake leaves the pan after this rest, which it must do at once.
fn toss_after(edit cook: Cook, edit pan: Pan, rest: Rest) {
  ship = Ship(1)
  while cook.since_catch < rest - 1 { _ = cook.step(edit pan, ship) }
  cook.ask_for_toss(:viewer)
  _ = cook.step(edit pan, ship)
  expect cook.flight is not none
}

fn catch_it(edit cook: Cook, edit pan: Pan) {
  ship = Ship(1)
  while cook.step(edit pan, ship) is none {}
}

// The heights of the main ranges that some landings raise, added up.
fn ranges_after(rests: [Rest]) -> F32 {
  var cook = Cook { since_catch: 0 }, pan = tiny_pan(), heights: F32 = 0
  for rest in rests {
    toss_after(edit cook, edit pan, rest)
    catch_it(edit cook, edit pan)
    heights += pan.ranges[0].height
  }

  heights
}

test "no rhythm of tosses raises more than 67% of the cook's own in each twenty seconds" (
  rests: Rests,
) {
  seconds = F32(rests.sum(rest => rest + 100)) / steps_per_second
  expect ranges_after(rests) <= ranges_after([toss_at]) * 0.67 * seconds / 20
}

// For each step of a voyage, how much of a ladleful was poured, and whether the pancake was caught.
// The rests are repeated for as long as it takes.
fn ladling_with(rests: [Rest], steps: Int) -> List<(F32, Bool)> {
  var cook = Cook { since_catch: 0 }, pan = tiny_pan(), catches = 0, log = List<(F32, Bool)>()
  ship = Ship(1)
  for _ in 0..steps {
    if cook.since_catch == rests[catches % rests.size] - 1 { cook.ask_for_toss(:viewer) }
    (before, was_airborne) = (cook.ladle.poured(), cook.flight is not none)
    is_caught = cook.step(edit pan, ship) is not none
    poured = max(cook.ladle.poured() - before, 0)
    expect poured == 0 or not was_airborne
    if is_caught { catches += 1 }
    log.push((poured, is_caught))
  }

  log
}

test "whatever the rhythm of the taps, a whole ladleful is poured within ten seconds of a catch" (
  first: Rest,
  others: Rests,
  is_quick: Bool,
) {
  rests: List<Rest> = ([first] + others).map(rest => if is_quick { 17 + rest % 300 } else { rest })
  ten_seconds = 10 * steps_per_second
  log = ladling_with(rests, rests.sum(rest => rest + 100) + 2 * ten_seconds)
  for step, (_, is_caught) in log[..log.size - ten_seconds] {
    if is_caught {
      expect log[step..step + ten_seconds].sum(entry => entry.0) > 0.999
    }
  }
}
