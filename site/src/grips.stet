// Tells a tap from a drag, for the mouse or each finger that's down.
import shading { Vec2 }

// These are in pixels.
const longest_tap = 10
const full_drag = 110

data Grip { start: Vec2, now: Vec2, is_drag: Bool = false }

pub type Grips { grip: Grip? = none }

pub fn Grips.new() -> Grips { Grips {} }

// How far the drags lean the ship, where a length of 1 is all the way.
pub fn Grips.lean(self) -> Vec2 {
  if @grip is some(grip) and grip.is_drag {
    (grip.now - grip.start) / full_drag
  } else {
    Vec2.zero()
  }
}

pub fn Grips.press(edit self, _pointer: Int, at: Vec2) { @grip = Grip { start: at, now: at } }

pub fn Grips.move(edit self, _pointer: Int, now: Vec2) {
  Grip { start, is_drag, .. } = @grip else return
  @grip = Grip { start, now, is_drag: is_drag or (now - start).length() > longest_tap }
}

// Returns true if the press was a tap.
pub fn Grips.release(edit self, _pointer: Int) -> Bool { @grip.take()?.is_drag == false }
