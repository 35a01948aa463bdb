// Ways to sail a world and to keep it, for the tests and the slow checks.
import shading { Vec2 }
import ../record { Label, record_of, voyage_in }
import ../ship { steps_per_second }
import ../world { World }

pub fn sail_to(edit world: World, seconds: F64) {
  while world.ship.seconds() < seconds { world.step(Vec2.zero()) }
}

pub fn tap_every(edit world: World, seconds: Int, until_step: Int) {
  while world.ship.steps < until_step {
    if (world.ship.steps + 1) % (seconds * steps_per_second) == 0 { world.toss() }
    world.step(Vec2.zero())
  }
}

pub fn record_for(world: World) -> List<u8> {
  kept = world.kept()
  record_of(Label(kept, Clock.now()), kept)
}

pub fn brought_back(world: World) -> World {
  (_, kept) = voyage_in(record_for(world), world.ship.seed) else panic("a record can be read")
  kept.resumed() else panic("a kept world can be resumed")
}
