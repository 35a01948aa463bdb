import shading { Vec2 }
import ./world { World, brought_back, tiny_world }

pub fn sail_to(edit world: World, seconds: F64) {
  while world.ship.seconds() < seconds { world.step(Vec2.zero()) }
}

// Voyage 7 in a pan of one cell, just after the last of these presses.
fn pressed_at(times: [F64]) -> World {
  var world = tiny_world()
  for seconds in times {
    sail_to(edit world, seconds)
    world.add_sugar()
  }

  world
}

// Sails on, and returns the ship's time when the snow has gone.
fn end_of_snow(take world: World) -> F64 {
  while not world.sugar.lying.is_gone() { world.step(Vec2.zero()) }
  world.ship.seconds()
}

test "a press at 40 brings the sieve until 42, and its snow is gone at 80" {
  var world = pressed_at([40.0])
  while world.sugar.lying.is_sifting() { world.step(Vec2.zero()) }
  expect world.ship.seconds() == 42.0 and end_of_snow(world) == 80.0
}

test "a second press does nothing while the sieve is out, and after that it starts again" {
  (second, end) = each((41.0, 80.0), (41.98, 80.0), (42.0, 82.0), (45.0, 85.0))
  expect end_of_snow(pressed_at([40.0, second])) == end
}

test "a press while the pancake is in the air brings no sieve, then or after the catch" {
  var world = pressed_at([35.0])
  expect world.cook.flight is not none
  while world.ship.seconds() < 40.0 {
    expect world.sugar == Sugar()
    world.step(Vec2.zero())
  }
}

test "a tap tosses at once while the sieve is out, and neither face has snow afterward" {
  var world = pressed_at([40.0])
  sail_to(edit world, 41.0)
  world.toss()
  world.step(Vec2.zero())
  expect world.cook.flight is not none and world.sugar.shaken_off.is_sifting()
  expect world.sugar.lying.is_gone()

  sail_to(edit world, 48.0)
  expect world.ages.size == 3 and world.sugar == Sugar()
  world.toss()
  sail_to(edit world, 50.0)
  expect world.ages.size == 4 and world.sugar == Sugar()
}

test "the cook's toss at 34 shakes off the snow of a press at 20" {
  var world = pressed_at([20.0])
  expect end_of_snow(world) == 34.0
  sail_to(edit world, 34.5)
  expect world.sugar.shaken_off.steps == 14 * 60 - 1
  sail_to(edit world, 36.0)
  expect world.ages.size == 2 and world.sugar == Sugar()
}

test "a voyage that's kept while sifting, snowy or shaken comes back with its sugar" {
  var world = pressed_at([10.0, 20.0])
  sail_to(edit world, each(21.0, 30.0, 34.5))
  expect world.sugar != Sugar() and brought_back(world).sugar == world.sugar
}

type Move = press | tap | wait_briefly(u8) | wait(u16)

test "whatever the presses and taps, the sugar follows the ticket and changes nothing else" (
  moves: List<Move>,
) {
  set_time_limit(5m)
  var world = tiny_world(), unsugared = tiny_world(), sifted_at: F64? = none
  for move in moves[..min(moves.size, 12)] {
    var steps = 1
    match move {
      :press => {
        is_sieve_out = sifted_at is some(at) and world.ship.seconds() - at < 1.999
        if world.cook.flight is none and not is_sieve_out { sifted_at = world.ship.seconds() }
        world.add_sugar()
      }
      :tap => {
        world.toss()
        unsugared.toss()
      }
      :wait_briefly(count) => steps = Int(count)
      :wait(count) => steps = Int(count) % 2700
    }

    for _ in 0..steps {
      world.step(Vec2.zero())
      unsugared.step(Vec2.zero())
      if world.cook.flight is not none { sifted_at = none }
      since = sifted_at.map(at => world.ship.seconds() - at) else 1000.0
      expect world.sugar.lying.is_sifting() == (since < 1.999)
      expect world.sugar.lying.is_gone() == (since > 39.999)
    }
  }

  var kept = world.kept()
  kept.sugar = Sugar()
  expect kept == unsugared.kept()
}
