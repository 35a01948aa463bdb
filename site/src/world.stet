// The ferry and its galley. The page steps this, and draw/scene.stet draws it.
import shading { Vec2, vec2 }
import ./pan { Pan }
import ./ship { Ship }

pub type World { pub readonly ship: Ship, pub readonly pan: Pan }

pub fn World.new(seed: u32) -> World { World { ship: Ship(seed), pan: Pan(seed) } }

pub fn World.step(edit self, helm: Vec2) {
  @ship.step(helm)
  if @ship.steps % 1500 == 1300 { @pan.fill_ladle() }
  if @ship.steps % 1500 >= 1300 { @pan.pour(vec2(0.62, -0.62), 1.0 / 200.0) }
  if @ship.steps % 10 == 0 { @pan.bake(@ship.wind) }
  if @ship.is_tide_turning() { @pan.turn_tide() }
  @pan.flow(@ship.tilt)
}
