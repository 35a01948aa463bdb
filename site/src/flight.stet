// The pancake in the air. The cook throws it straight, but the ship moves under it.
import bytes { Bytes }
import shading { Vec2 }

const flight_steps = 100

// `start` is where its heart was in the picture. `drift` and `twist` are how far the ship has
// carried it from the cook's aim, and turned it.
pub type Flight {
  start: Vec2,
  first_tilt: Vec2,
  steps: Int = 0,
  pub readonly drift: Vec2 = Vec2.zero(),
  pub readonly twist: F32 = 0.0,
}

pub Flight is Bytes

pub fn Flight.new(start: Vec2, tilt: Vec2) -> Flight { Flight { start, first_tilt: tilt } }

pub fn Flight.step(edit self, tilt: Vec2) {
  @steps += 1
  @drift += tilt * (1.3 / F32(flight_steps))
  @twist += (tilt.x * 3 + (tilt.x - @first_tilt.x) * 8) / flight_steps
}

// This goes from 0 at the toss to 1 at the catch.
pub fn Flight.progress(self) -> F32 { F32(@steps) / flight_steps }

pub spec fn Flight.steps_left(self) -> Int { flight_steps - @steps }

pub fn Flight.lands_in(self, steps: Int) -> Bool { @steps + steps == flight_steps }

pub fn Flight.is_over(self) -> Bool { @steps >= flight_steps }

pub fn Flight.position(self) -> Vec2 { @start * (1 - @progress()) + @drift }
