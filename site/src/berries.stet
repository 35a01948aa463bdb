// Blueberries that roll around a saucer, and serve the galley as a spirit level.
import shading { Vec2, direction, sqrt }

pub const berry_radius = 0.036
const room_to_roll = 0.15

// `at` is measured from the middle of the saucer.
pub data Berry { at: Vec2, velocity: Vec2 = Vec2.zero() }

pub fn handful() -> List<Berry> {
  List.filled_by(9, k => Berry { at: direction(F32(k) * 2.4) * (sqrt(F32(k) + 0.3) * 0.046) })
}

pub fn roll(edit berries: [Berry], tilt: Vec2) {
  places = berries.map(berry => berry.at)
  for edit berry in berries {
    var push = berry.at.normalize_or_zero() * min(room_to_roll - berry.at.length(), 0)
    for other in places {
      apart = berry.at - other
      push += apart.normalize_or_zero() * max(2 * berry_radius - apart.length(), 0)
    }

    berry.velocity = berry.velocity * 0.93 + tilt * 0.002 - berry.at * 0.0006 + push * 0.2
    berry.at += berry.velocity
  }
}
