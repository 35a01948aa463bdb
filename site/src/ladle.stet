// The ladle, which comes in over the pan and pours a sea along its edge.
import bytes { Bytes }
import shading { Vec2, direction, mix, saturate, smoothstep }
import ./pan { Pan }

// How long the ladle takes to come from the bowl, and to pour when there's no hurry.
pub const approach_steps = 45
pub const slowest_pour = 200

// `nearness` is 0 while it rests in the bowl, and 1 when it's over the pan.
pub type Ladle {
  pub readonly nearness: F32 = 0.0,
  is_wanted: Bool = false,
  steps_poured: Int = 0,
  pour_steps: Int = slowest_pour,
}

pub Ladle is Bytes

pub fn Ladle.new() -> Ladle { Ladle {} }

pub fn Ladle.fetch(edit self, edit pan: Pan, pour_steps: Int = slowest_pour) {
  require pour_steps > 0

  pan.fill_ladle()
  (@is_wanted, @steps_poured, @pour_steps) = (true, 0, pour_steps)
}

pub fn Ladle.put_away(edit self) { @is_wanted = false }

pub fn Ladle.step(edit self, edit pan: Pan) {
  @nearness = saturate(@nearness + (if @is_wanted { 0.022 } else { -0.03 }))
  if not @is_pouring() { return }
  pan.pour(@target(), 1 / F32(@pour_steps))
  @steps_poured += 1
  if @steps_poured == @pour_steps { @put_away() }
}

pub fn Ladle.is_pouring(self) -> Bool { @is_wanted and @nearness == 1 }

// How much of the ladleful has been poured, from 0 to 1.
pub fn Ladle.poured(self) -> F32 { F32(@steps_poured) / F32(@pour_steps) }

// Where in the picture the batter falls.
pub fn Ladle.target(self) -> Vec2 {
  direction(mix(-2.3, 0.6, smoothstep(0, 1, @poured()))) * 0.88
}
