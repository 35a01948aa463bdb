// The ferry and its galley. The page steps this, and draw/scene.stet draws it.
import shading { Vec2 }
import ./cook { Cook }
import ./pan { Pan }
import ./ship { Ship }

// The land changes slowly, so it needn't be worked out as often as the sea.
const steps_per_bake = 10

pub type World { pub readonly ship: Ship, pub readonly pan: Pan, pub readonly cook: Cook = Cook() }

pub fn World.new(seed: u32) -> World { World { ship: Ship(seed), pan: Pan(seed) } }

pub fn World.toss(edit self) { @cook.ask_for_toss(:viewer) }

pub fn World.step(edit self, helm: Vec2) {
  @ship.step(helm)
  _ = @cook.step(edit @pan, @ship)

  is_on_iron = @cook.flight is none
  @pan.flow(@ship.tilt, has_land: is_on_iron)
  if is_on_iron and @ship.steps % steps_per_bake == 0 { @pan.bake(@ship.wind) }
  if is_on_iron and @ship.is_tide_turning() { @pan.turn_tide() }
}
