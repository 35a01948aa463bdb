// Five moments at which a world has something under way that keeping it could lose.
import ../world { World }

pub type Juncture = top_of_toss | change_of_pan | ladle_pouring | bubble_swelling | butter_melting

// A real pan is slow in the gate's tests, so they stop once the ladle, the bubble or the butter has
// just begun. slow/keeping.stet has time to wait until it's halfway.
pub type Stage = just_begun | halfway

fn Stage.least_progress(self, if_just_begun: F32) -> F32 {
  if self == :halfway { 0.5 } else { if_just_begun }
}

pub fn is_at(world: World, juncture: Juncture, stage: Stage) -> Bool {
  (ladle, is_at_top) = (world.cook.ladle, world.cook.flight?.progress() == some(0.5))
  match juncture {
    :top_of_toss => is_at_top
    :change_of_pan => is_at_top and world.pan.lie.fills_pan()
    :ladle_pouring => ladle.is_pouring() and ladle.poured() > stage.least_progress(0.05)
    :bubble_swelling => (world.bubble?.swelling() else 0) > stage.least_progress(0.2)
    :butter_melting => world.pats.any(pat => pat.melted > stage.least_progress(0.02))
  }
}
