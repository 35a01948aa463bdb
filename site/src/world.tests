import shading { vec2 }
import ./cook { Rest, Rests }
import ./grid { cells_across, is_in_pan }
import ./pan { tiny_pan }
import ./ship { view_outside }
import ./testing/cells { cells_of, center_of, has_endured, is_within_reach, land_area, total }
import ./testing/junctures { Juncture, is_at }
import ./testing/worlds { brought_back, sail_to, tap_every }

// A voyage in a pan of one cell. These two aren't in testing/, since they set private fields.
pub fn tiny_world(seed: u32 = 7) -> World {
  var world = World { ship: Ship(seed), pan: tiny_pan() }
  world.begin_age(none)
  world
}

// A voyage in a pan of one cell, whose last age but one has a picture from that pan. Those two ages
// have the longest of names.
pub fn long_voyage(pans_outgrown: Int, ages: Int) -> World {
  var kept = tiny_world().kept()
  kept.pan.pans_outgrown = pans_outgrown
  var world = kept.resumed() else panic("a tiny pan is a pan")
  while world.ages.size < ages { world.begin_age(:cook) }
  for k in ages - 2..ages { world.ages[k].name = "The Thundering Carbohydriferous" }
  world.ages[ages - 2].picture = Picture { ..world.picture(), step: -3600 }
  world
}

// Steps the world, and checks every cell of both faces each time.
fn step_keeping_land(edit world: World, steps: Int, helm: Vec2) {
  for _ in 0..steps {
    before = cells_of(world.pan)
    world.step(helm)
    for k, cell in cells_of(world.pan) {
      expect has_endured(before[k].up, cell.up) and has_endured(before[k].down, cell.down)
    }
  }
}

test "through tides, a crater, a toss and a ladleful, no land sinks or grows paler" {
  set_time_limit(10m)
  var world = World(1)
  step_keeping_land(edit world, 340, vec2(1, 1))
  expect total(world.pan, cell => cell.up.lake) > 0 and total(world.pan, cell => cell.butter) > 0
  expect world.pan.lie.reach == 101 and land_area(world.pan) > land_area(World(1).pan)

  world.toss()
  step_keeping_land(edit world, 100, Vec2.zero())
  world.step(Vec2.zero())
  expect world.ages.size == 2 and cells_of(world.pan).all(cell => cell.up.height <= 6000)

  sea = total(world.pan, cell => cell.batter)
  step_keeping_land(edit world, 200, Vec2.zero())
  expect cells_of(world.pan).any(cell => cell.up.height > 15_000)
  expect total(world.pan, cell => cell.batter) > sea and is_within_reach(world.pan)
}

// The middle of the sea in the picture, and the tilt, after the ship has been leaned for a moment.
fn after_leaning(take world: World, helm: Vec2) -> (Vec2, Vec2) {
  for _ in 0..25 { world.step(helm) }
  (world.pan.to_picture(center_of(world.pan, cell => cell.batter)), world.ship.tilt)
}

test "the batter and the horizon both follow the ship's pitch and its roll, even during a toss" {
  set_time_limit(5m)
  var world = World(1)
  if each(false, true) { world.toss() }

  // The sea outside rises in the middle of the glass as the bow dips, and on the side that's down.
  (downhill, in_porthole) = each((vec2(0, -1), vec2(0, 0)), (vec2(1, 0), vec2(0.8, 0)))
  (sea, tilt) = after_leaning(world, downhill)
  (other_sea, other_tilt) = after_leaning(world, -downhill)
  moved = sea - other_sea
  expect moved.dot(downhill) > 0.02 and moved.cross(downhill).abs() < moved.dot(downhill) / 4
  expect view_outside(in_porthole, tilt).y > view_outside(in_porthole, other_tilt).y + 0.1
}

test "the sea runs under a pancake that's in the air, and around one that's in the pan" {
  is_tossed = each(false, true)
  var world = World(1)
  if is_tossed { world.toss() }
  for _ in 0..25 { world.step(vec2(1, 0)) }
  expect cells_of(world.pan).any(cell => cell.up.height > 8000 and cell.batter > 0) == is_tossed
}

test "taps while the pancake is in the air don't toss it again" {
  set_time_limit(5m)
  var world = World(2)
  for step in 0..130 {
    if step < 90 { world.toss() }
    world.step(Vec2.zero())
  }

  expect world.ages.map(age => age.tosser) == [none, some(:viewer)] and world.cook.flight is none
}

test "time in the air brings a pancake no nearer to a larger pan" {
  set_time_limit(5m)
  var world = World(2)

  // The tide turns at step 330, just after the second catch.
  for step in 0..330 {
    if step >= 105 { world.toss() }
    world.step(Vec2.zero())
  }

  expect world.ship.is_tide_turning() and world.cook.flight is none
  expect world.ages.size == 3 and world.pan.lie.reach == 100
}

// The percentage of the bare iron that has enough batter on it to see.
fn sea_in(pan: Pan) -> Int {
  var iron = 0, sea = 0
  for k, cell in cells_of(pan) {
    if cell.is_land() or not is_in_pan(k % cells_across, k / cells_across) { continue }
    iron += 1
    if cell.batter > 400 { sea += 1 }
  }

  100 * sea / iron
}

// Taps twice a second until the pancake leaves the pan, and returns the sea that it left there.
fn sea_as_age_ends(edit world: World) -> Int {
  age = world.ages.size + 1
  while world.ages.size < age or world.cook.flight is none {
    if world.ship.steps % 30 == 29 { world.toss() }
    world.step(Vec2.zero())
  }

  sea_in(world.pan)
}

test "with two taps a second, the pan keeps its sea, and a new age begins every two seconds" {
  set_time_limit(20m)
  var world = World(7)
  for _ in 0..8 { expect sea_as_age_ends(edit world) >= 15 }
  expect world.ages.size == 9 and world.ship.steps == 30 + 8 * 2 * steps_per_second
}

test "with two taps a second, a larger pan still gets its sea" {
  set_time_limit(10m)
  var world = World(7)
  while not world.pan.lie.fills_pan() { world.pan.let_coast_spread() }
  _ = sea_as_age_ends(edit world)
  expect world.pan.pans_outgrown == 1
  expect sea_as_age_ends(edit world) >= 15
}

test "a tap while the ladle is out tosses the pancake at once, and it's caught" {
  var world = tiny_world()
  world.toss()
  while world.ages.size == 1 or world.cook.since_catch < steps_per_second {
    world.step(Vec2.zero())
  }

  expect world.cook.ladle.nearness > 0.5
  world.toss()
  world.step(Vec2.zero())
  expect world.cook.flight is not none

  for _ in 0..100 { world.step(Vec2.zero()) }
  expect world.cook.flight is none
  expect world.ages.map(age => age.tosser) == [none, some(:viewer), some(:viewer)]
}

test "with a tap every 7 seconds, the pancake outgrows a pan in ten minutes" {
  var world = tiny_world()
  tap_every(edit world, 7, 600 * steps_per_second)
  expect world.pan.pans_outgrown >= 1
}

// A bubble is due every 8 seconds too, and each of these taps comes just before one.
test "with a tap every 8 seconds, two ages still get a lake and a glacier" {
  set_time_limit(15m)
  var world = tiny_world()
  tap_every(edit world, 8, 26 * steps_per_second)
  world.pan = Pan(7)
  tap_every(edit world, 8, 40 * steps_per_second)

  cells = cells_of(world.pan)
  expect cells.count(cell => max(cell.up.lake, cell.down.lake) > 700) > 20
  expect cells.count(cell => cell.butter > 300) > 50
}

// Steps the world, and taps so that its ages last for each of these rests in turn.
fn step_in_rhythm(edit world: World, rests: [Int]) {
  if world.cook.since_catch >= rests[world.ages.size % rests.size] - 1 { world.toss() }
  world.step(Vec2.zero())
}

// Growth is all that keeps mountains from filling the country, so it has to keep pace with the rise
// that makes them. Nor may it be quicker, or the pans would outgrow the land.
test "whatever the rhythm of the taps, the coast comes out a cell for each 5.5 seconds in the pan" (
  first: Rest,
  others: Rests,
  is_quick: Bool,
) {
  set_time_limit(5m)
  rests = ([first] + others).map(rest => if is_quick { 17 + rest % 400 } else { Int(rest) })
  var world = tiny_world(), steps_in_pan = 0
  while world.ship.seconds() < 180.0 {
    step_in_rhythm(edit world, rests)
    if world.cook.flight is none { steps_in_pan += 1 }
  }

  expect world.pan.lie.reach - 100 == steps_in_pan / 330
}

test "with five seconds in the pan between tosses, the bubbles and the butter never stop" (
  first: Rest,
  others: Rests,
  is_quick: Bool,
) {
  set_time_limit(5m)
  rests = ([first] + others).map(rest => 300 + (if is_quick { rest % 300 } else { rest % 2940 }))
  var world = tiny_world(), last_burst = 0.0, last_glacier = 0.0
  while world.ship.seconds() < 180.0 {
    had_bubble = world.bubble is not none
    step_in_rhythm(edit world, rests)
    now = world.ship.seconds()
    if had_bubble and world.bubble is none and world.cook.flight is none { last_burst = now }

    // A pat has spread a glacier once it has been melting for two seconds.
    if world.pats.any(pat => pat.melted * melting_steps >= 120) { last_glacier = now }
    expect now - last_burst < 20.0
    expect now - last_glacier < 60.0
  }
}

test "a seed always begins with the same country, and another seed with another" {
  expect cells_of(World(5).pan) == cells_of(World(5).pan)
  expect cells_of(World(5).pan) != cells_of(World(u32.max_value()).pan)
}

// README.md's example tells of this.
test "voyage 7 is first tossed at 34 seconds, into the Golden Whiskovician" {
  var world = tiny_world()
  while world.cook.flight is none { world.step(Vec2.zero()) }
  expect world.ship.seconds() == 34.0 and world.ages[0].weather.label == "Fresh breeze"
  sail_to(edit world, 36.0)
  expect world.ages.map(age => age.name) == ["The Pancambrian", "The Golden Whiskovician"]
}

test "there's only so much butter" {
  var world = World(1)
  for _ in 0..50 { world.add_butter() }
  expect world.pats.size == 4
}

test "butter that's asked for while the pancake is in the air changes nothing" {
  var world = tiny_world()
  sail_to(edit world, 35.0)
  before = world.kept()
  world.add_butter()
  expect world.cook.flight is not none and world.kept() == before
}

fn pictured_ages(world: World) -> List<Int> {
  world.ages.filter(age => age.picture is not none).map(age => age.number)
}

test "with a tap every 7 seconds for 115, just ages 1, 6, 11 and 16 of the 17 get pictures" {
  var world = tiny_world()
  tap_every(edit world, 7, 115 * steps_per_second)
  expect world.ages.size == 17 and pictured_ages(world) == [1, 6, 11, 16]
}

test "an age gets a picture 30 seconds after the last one, but not a step sooner" {
  (gap, pictures) = each((1799, 1), (1800, 2))
  var world = tiny_world(), poses = 0
  for step in 0..2000 {
    if step == 0 or step == gap { world.toss() }
    world.step(Vec2.zero())
    if world.is_posing() { poses += 1 }
  }

  expect world.ages.size == 3 and pictured_ages(world) == [1, 2][..pictures] and poses == pictures
}

test "left alone for 570 seconds, ten ages have pictures, each of the pan that it was tossed from" {
  var world = tiny_world(), pans = List<Int>()
  while world.ship.seconds() < 570.0 {
    world.step(Vec2.zero())
    if world.is_posing() { pans.push(world.pan.pans_outgrown) }
  }

  expect world.ages.size == 11 and world.pan.pans_outgrown == 2
  expect pictured_ages(world) == List.filled_by(10, k => k + 1)
  expect world.ages.filter_map(age => age.picture?.pans_outgrown) == pans
  expect world.ages[0].picture?.meters_across == some(0.28) and pans.last() == some(2)
}

// Voyage 7 at a juncture, which it's hurried toward with a tap.
fn world_at(juncture: Juncture) -> World {
  var world = World(7)
  while juncture == :change_of_pan and not world.pan.lie.fills_pan() {
    world.pan.let_coast_spread()
  }

  if juncture is :top_of_toss | :change_of_pan | :ladle_pouring { world.toss() }
  while not is_at(world, juncture, :just_begun) { world.step(vec2(0.5, -1)) }
  world
}

// Sails both on with the same taps, butter, sugar and leans, and expects that they end alike.
fn expect_same_future(take world: World, take resumed: World, steps: Int) {
  for step in 0..steps {
    world.meddle(step)
    resumed.meddle(step)
  }

  expect cells_of(resumed.pan) == cells_of(world.pan)
  expect resumed.kept() == world.kept()
}

fn World.meddle(edit self, step: Int) {
  if step % 500 == 499 { @toss() }
  if step % 300 == 20 { @add_butter() }
  if step % 700 == 30 { @add_sugar() }
  @step(vec2(F32(step / 40 % 3 - 1), 0.3))
}

// A second takes in the catch. slow/keeping.stet sails on for twenty.
test "a world that's kept at any of five moments goes on as if it had never stopped" {
  set_time_limit(10m)
  world = world_at(each(Juncture.all))
  resumed = brought_back(world)
  expect cells_of(resumed.pan) == cells_of(world.pan)
  expect_same_future(world, resumed, steps_per_second)
}

test "whatever the taps, a world that's kept at any step has the same next twenty seconds" (
  first: Rest,
  others: Rests,
  steps: u16,
) {
  set_time_limit(5m)
  rests = ([first] + others).map(rest => 17 + rest % 900)
  var world = tiny_world()
  for _ in 0..steps % 4000 { step_in_rhythm(edit world, rests) }
  expect_same_future(world, brought_back(world), 20 * steps_per_second)
}

test "a pancake that's kept in the air is caught on its return, and begins one age" {
  var world = tiny_world()
  world.toss()
  for _ in 0..each(1, 50, 100) { world.step(Vec2.zero()) }
  expect world.cook.flight is not none

  var resumed = brought_back(world)
  while resumed.ship.steps < 101 { resumed.step(Vec2.zero()) }
  expect resumed.cook.flight is none and resumed.ages.size == 2
  for _ in 0..600 { resumed.step(Vec2.zero()) }
  expect resumed.ages.map(age => age.tosser) == [none, some(:viewer)]
}
