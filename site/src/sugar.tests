import shading { Vec2 }
import ./pan { Pan }
import ./testing/cells { cells_of, land_area, land_of_height, under_snow }
import ./testing/worlds { brought_back, sail_to }
import ./world { World, tiny_world }

// Voyage 7 in a pan of one cell, just after the last of these presses.
fn pressed_at(times: [F64]) -> World {
  var world = tiny_world()
  for seconds in times {
    sail_to(edit world, seconds)
    world.add_sugar()
  }

  world
}

// Sails on, and returns the ship's time when the snow has gone.
fn end_of_snow(take world: World) -> F64 {
  while not world.sugar.lying.is_gone() { world.step(Vec2.zero()) }
  world.ship.seconds()
}

test "a press at 40 brings the sieve until 42, and its snow is gone at 80" {
  var world = pressed_at([40.0])
  while world.sugar.lying.is_sifting() { world.step(Vec2.zero()) }
  expect world.ship.seconds() == 42.0 and end_of_snow(world) == 80.0
}

test "a second press does nothing while the sieve is out, and after that it starts again" {
  (second, end) = each((41.0, 80.0), (41.98, 80.0), (42.0, 82.0), (45.0, 85.0))
  expect end_of_snow(pressed_at([40.0, second])) == end
}

test "a press while the pancake is in the air brings no sieve, then or after the catch" {
  var world = pressed_at([35.0])
  expect world.cook.flight is not none
  while world.ship.seconds() < 40.0 {
    expect world.sugar == Sugar()
    world.step(Vec2.zero())
  }
}

test "a tap tosses at once while the sieve is out, and neither face has snow afterward" {
  var world = pressed_at([40.0])
  sail_to(edit world, 41.0)
  world.toss()
  world.step(Vec2.zero())
  expect world.cook.flight is not none and world.sugar.shaken_off.is_sifting()
  expect world.sugar.lying.is_gone()

  sail_to(edit world, 48.0)
  expect world.ages.size == 3 and world.sugar == Sugar()
  world.toss()
  sail_to(edit world, 50.0)
  expect world.ages.size == 4 and world.sugar == Sugar()
}

test "the cook's toss at 34 shakes off the snow of a press at 20" {
  var world = pressed_at([20.0])
  expect end_of_snow(world) == 34.0
  sail_to(edit world, 34.5)
  expect world.sugar.shaken_off.steps == 14 * 60 - 1
  sail_to(edit world, 36.0)
  expect world.ages.size == 2 and world.sugar == Sugar()
}

test "a voyage that's kept while sifting, snowy or shaken comes back with its sugar" {
  var world = pressed_at([10.0, 20.0])
  sail_to(edit world, each(21.0, 30.0, 34.5))
  expect world.sugar != Sugar() and brought_back(world).sugar == world.sugar
}

type Move = press | tap | wait_briefly(u8) | wait(u16)

test "whatever the presses and taps, the sieve and the snow keep time and change nothing else" (
  moves: List<Move>,
) {
  set_time_limit(5m)
  var world = tiny_world(), unsugared = tiny_world(), sifted_at: F64? = none
  for move in moves[..min(moves.size, 12)] {
    var steps = 1
    match move {
      :press => {
        is_sieve_out = sifted_at is some(at) and world.ship.seconds() - at < 1.999
        if world.cook.flight is none and not is_sieve_out { sifted_at = world.ship.seconds() }
        world.add_sugar()
      }
      :tap => {
        world.toss()
        unsugared.toss()
      }
      :wait_briefly(count) => steps = Int(count)
      :wait(count) => steps = Int(count) % 2700
    }

    for _ in 0..steps {
      world.step(Vec2.zero())
      unsugared.step(Vec2.zero())
      if world.cook.flight is not none { sifted_at = none }
      since = sifted_at.map(at => world.ship.seconds() - at) else 1000.0
      expect world.sugar.lying.is_sifting() == (since < 1.999)
      expect world.sugar.lying.is_gone() == (since > 39.999)
    }
  }

  var kept = world.kept()
  kept.sugar = Sugar()
  expect kept == unsugared.kept()
}

// The lowest height that has snow on it, under a summit of 35 mm.
fn line_of(world: World) -> Int? {
  List
    .filled_by(351, k => k * 100)
    .first_where(height => world.sugar.lying.on(land_of_height(Depth(height)), 35_000) > 0)
}

test "after presses at 40 and 45, the peaks stay white until 65, and melt upward until 85" {
  var world = pressed_at([40.0, 45.0])
  while world.ship.seconds() <= 65.0 {
    expect line_of(world) == 15_100 and world.sugar.lying.on(land_of_height(22_000), 35_000) == 7000
    world.step(Vec2.zero())
  }

  for (seconds, line) in [(70.0, some(16_300)), (75.0, 20_100), (84.9, 34_900), (85.0, none)] {
    sail_to(edit world, seconds)
    expect line_of(world) == line
  }
}

test "a press in the thaw keeps what's left, and brings back the rest only as the sugar falls" {
  var world = pressed_at([40.0, 70.0])
  expect line_of(world) == 20_100
  sail_to(edit world, 71.0)
  expect 0 < world.sugar.lying.on(land_of_height(20_000), 35_000) < 5000
  sail_to(edit world, 72.0)
  expect world.sugar.lying.on(land_of_height(20_000), 35_000) == 5000
}

test "a peak has no snow under a lake, batter or butter, but has on a film that can't be seen" {
  (lake, batter, butter, depth) =
    each((700, 0, 0, 0), (0, 100, 0, 0), (0, 0, 1, 0), (699, 99, 0, 7000))
  var peak = land_of_height(30_000)
  peak.fill_lake(Depth(lake))
  peak.set_batter(Depth(batter))
  peak.set_butter(Depth(butter))
  expect Snow { ..no_snow, steps: 300 }.on(peak, 30_000) == depth
}

fn snowy_cells(pan: Pan, seconds: i32) -> List<Cell> {
  under_snow(pan, Snow { ..no_snow, steps: seconds * 60 })
}

// slow/sugar.stet sails the whole voyage.
test "in a real pan, under a tenth of the land has snow, and the summit keeps it longest" {
  pan = Pan(7)
  summit = pan.summit().items()[0]
  expect cells_of(pan).map(cell => cell.up.height).max() == summit
  expect snowy_cells(pan, 5) == cells_of(pan).filter(cell => cell.up.height > 15_000)
  expect 0 < snowy_cells(pan, 5).size < land_area(pan) / 10
  expect snowy_cells(pan, 19) == snowy_cells(pan, 5)
  expect snowy_cells(pan, 30).all(cell => cell.up.height > 20_000)
  expect snowy_cells(pan, 39).any(cell => cell.up.height == summit)
  expect snowy_cells(pan, 40).is_empty()
}
