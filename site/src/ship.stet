// The ferry's motion. Its bow is at the top of the picture, and starboard is on the right.
import bytes { Bytes }
import math { tau }
import shading { Vec2, direction, mix, vec2 }
import ./weather { chance, wind_at }

pub const steps_per_second = 60

const roll_seconds = 11.0
const pitch_seconds = 14.3

// The most that the helm can add to the tilt, in radians.
const most_heel: F32 = 0.24

// `tilt` points downhill across the deck, and its length is the slope in radians. The batter and
// the horizon both follow it. `heel` is the part of it that comes from the helm.
pub type Ship {
  pub readonly seed: u32,
  pub readonly steps: Int = 0,
  pub readonly wind: F32 = 0.0,
  pub readonly tilt: Vec2 = Vec2.zero(),
  heel: Vec2 = Vec2.zero(),
}

pub Ship is Bytes

pub fn Ship.new(seed: u32) -> Ship {
  var ship = Ship { seed }
  ship.ride_swell()
  ship
}

pub fn Ship.seconds(self) -> F64 { F64(@steps) / F64(steps_per_second) }

// The minute of the voyage that a step falls in, counting from 1.
pub fn minute_at(steps: Int) -> Int { 1 + steps / (60 * steps_per_second) }

// `helm` is the way that someone is leaning the ship, and has its full effect at a length of 1.
pub fn Ship.step(edit self, helm: Vec2) {
  @steps += 1
  @heel = @heel.mix(helm * (most_heel / max(helm.length(), 1)), 0.04)
  @ride_swell()
}

fn Ship.ride_swell(edit self) {
  @wind = wind_at(@seed, @seconds())
  roll = (@seconds() / roll_seconds * tau).sin()
  pitch = ((@seconds() / pitch_seconds + F64(chance(@seed, :swell, 0))) * tau).sin()
  swell = vec2(F32(roll), F32(pitch) * 0.6) * mix(0.09, 0.28, @wind)

  // A ship that's heeled over rolls less, so the helm wins even in a gale.
  @tilt = swell * (1 - 0.7 * @heel.length() / most_heel) + @heel
}

// The batter has run as far as it will when the deck comes level again, twice in each roll.
pub const steps_per_tide = (roll_seconds * F64(steps_per_second) / 2.0).to_int_clamped(1, 9999)

pub fn Ship.is_tide_turning(self) -> Bool { @steps % steps_per_tide == 0 }

// Turns a place in the porthole, which looks over the bow, into one in the view outside, where the
// horizon is at y = 0 and the sea is below it. The sea stands higher on the side that's downhill,
// as a drink does in a tipped glass, and it rises when the bow dips.
pub fn view_outside(in_porthole: Vec2, tilt: Vec2) -> Vec2 {
  in_porthole.rotate(direction(tilt.x * 1.3)) - vec2(0, tilt.y * 2)
}
