// The ferry and its galley. The page steps this, and draw/scene.stet draws it.
import shading { Vec2, vec2 }
import ./pan { Pan }
import ./ship { Ship }

pub type World { pub readonly ship: Ship, pub readonly pan: Pan }

pub fn World.new(seed: u32) -> World { World { ship: Ship(seed), pan: Pan() } }

pub fn World.step(edit self, helm: Vec2) {
  @ship.step(helm)
  if @ship.steps < 240 { @pan.pour(vec2(0.4, -0.4)) }
  @pan.flow(@ship.tilt)
}
