// Tells a tap from a drag, for the mouse or each finger that's down.
import shading { Vec2 }

// These are in pixels.
const longest_tap = 10
const full_drag = 110

data Grip { start: Vec2, now: Vec2, is_drag: Bool = false }

pub type Grips { by_pointer: Map<Int, Grip> = Map() }

pub fn Grips.new() -> Grips { Grips {} }

// How far the drags lean the ship, where a length of 1 is all the way.
pub fn Grips.lean(self) -> Vec2 {
  var dragged = Vec2.zero()
  for _, grip in @by_pointer {
    if grip.is_drag { dragged += grip.now - grip.start }
  }

  dragged / full_drag
}

pub fn Grips.press(edit self, pointer: Int, at: Vec2) {
  @by_pointer[pointer] = Grip { start: at, now: at }
}

pub fn Grips.move(edit self, pointer: Int, now: Vec2) {
  edit grip = @by_pointer.get(pointer) else return
  grip.now = now
  if (now - grip.start).length() > longest_tap { grip.is_drag = true }
}

// Returns true if the press was a tap.
pub fn Grips.release(edit self, pointer: Int) -> Bool {
  @by_pointer.swap_remove(pointer)?.is_drag == false
}
