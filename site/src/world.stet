// The ferry and its galley. The page steps this, and draw/scene.stet draws it.
import shading { Vec2 }
import ./bubble { Bubble }
import ./cook { Cook }
import ./pan { Pan }
import ./ship { Ship }

// The land changes slowly, so it needn't be worked out as often as the sea.
const steps_per_bake = 10
const steps_per_bubble = 480

pub type World {
  pub readonly ship: Ship,
  pub readonly pan: Pan,
  pub readonly cook: Cook = Cook(),
  pub readonly bubble: Bubble? = none,
}

pub fn World.new(seed: u32) -> World { World { ship: Ship(seed), pan: Pan(seed) } }

pub fn World.toss(edit self) { @cook.ask_for_toss(:viewer) }

pub fn World.step(edit self, helm: Vec2) {
  @ship.step(helm)
  _ = @cook.step(edit @pan, @ship)

  @pan.flow(@ship.tilt, has_land: @cook.flight is none)
  if @cook.flight is not none {
    @bubble = none
    return
  }

  if @ship.steps % steps_per_bake == 0 { @pan.bake(@ship.wind) }
  if @ship.is_tide_turning() { @pan.turn_tide() }
  @swell_bubble()
}

fn World.swell_bubble(edit self) {
  if @ship.steps % steps_per_bubble == 1 {
    @bubble = Bubble(@ship.seed, @ship.steps / steps_per_bubble, @pan.heart(), @pan.reach())
  }

  var bubble = @bubble.take() else return
  bubble.steps += 1
  if bubble.swelling() < 1 { @bubble = bubble } else { @pan.burst(bubble) }
}
