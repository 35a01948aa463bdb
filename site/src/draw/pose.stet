// How the pancake is placed in the picture, in the pan or in the air.
import math { pi }
import shading { Vec2, direction, mix, smoothstep, vec2 }
import ../cook { Cook }
import ../pan { Pan }
import ./iron { handle_way }

// The pancake is turned by `heading`, flipped top over bottom by `flip`, and then turned by
// `twist`. Each is an angle's cosine and sine. `lift` is 1 at the top of a toss.
pub data Pose {
  center: Vec2,
  heading: Vec2,
  flip: Vec2 = vec2(1, 0),
  twist: Vec2 = vec2(1, 0),
  lift: F32 = 0,
  scale: F32 = 1,
}

pub fn Pose.new(pan: Pan, cook: Cook) -> Pose {
  heading = direction(pan.heading)
  flight = cook.flight else return Pose { center: cook.place_of_heart(pan), heading }
  progress = flight.progress()
  lift = 4 * progress * (1 - progress)
  Pose {
    center: flight.position(),
    heading,
    flip: direction(pi * mix(progress, smoothstep(0.15, 0.85, progress), 0.7)),
    twist: direction(flight.twist),
    lift,
    scale: (1 + lift * 0.45) * mix(1, 0.75, pan_change(pan, cook)),
  }
}

// While a pancake that fills its pan is in the air, the cook changes the pan and the view draws
// back. This is how far that has got, from 0 to 1.
pub fn pan_change(pan: Pan, cook: Cook) -> F32 {
  flight = cook.flight else return 0
  if pan.lie.fills_pan() { smoothstep(0.05, 0.9, flight.progress()) } else { 0 }
}

// Where the pan is. The old one is drawn away by its handle, and the new one comes in the same way.
pub fn pan_center(pan: Pan, cook: Cook) -> Vec2 {
  cook.pan_shift + handle_way * (5 - (pan_change(pan, cook) - 0.5).abs() * 10)
}

pub fn Pose.shows_underside(self) -> Bool { @flip.x < 0 }

// The part of the pancake that's seen at an offset from `center`, as an offset from its heart. Its
// sides droop in the air, and its raised edge looks larger.
pub fn Pose.part_at(self, offset: Vec2) -> Vec2 {
  seen = offset.rotate(undo(@twist)) / @scale
  up = seen.y - seen.x * seen.x * 0.3 * @flip.y
  nearing = @flip.y * 0.25
  squash = @mirror().y * max(@mirror().y * (@flip.x + up * nearing), 0.04)
  vec2(seen.x * (1 - nearing * up / squash), up / squash).rotate(undo(@heading))
}

// Turns a direction on the pancake into one in the picture.
pub fn Pose.to_picture(self, way: Vec2) -> Vec2 {
  (way.rotate(@heading) * @mirror()).rotate(@twist)
}

pub fn Pose.from_picture(self, way: Vec2) -> Vec2 {
  (way.rotate(undo(@twist)) * @mirror()).rotate(undo(@heading))
}

fn Pose.mirror(self) -> Vec2 {
  vec2(1, if @shows_underside() { -1 } else { 1 })
}

fn undo(turn: Vec2) -> Vec2 { vec2(turn.x, -turn.y) }
