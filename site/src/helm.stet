// Tells a tap from a drag. A drag, or a held arrow key, leans the ship.
import shading { Vec2, vec2 }

// These are in pixels.
const longest_tap = 10
const full_drag = 110

data Grip { start: Vec2, now: Vec2, is_drag: Bool = false }

var grip: Grip? = none
var held_keys: List<Text> = []

pub live lean = dragged(@grip)
  + vec2(axis(@held_keys, "ArrowLeft", "ArrowRight"), axis(@held_keys, "ArrowUp", "ArrowDown"))

fn dragged(held: Grip?) -> Vec2 {
  if held is some(hand) and hand.is_drag {
    (hand.now - hand.start) / full_drag
  } else {
    Vec2.zero()
  }
}

fn axis(keys: [Text], less: Str, more: Str) -> F32 {
  F32(keys.count(key => key == more) - keys.count(key => key == less))
}

fn place_of(event: PointerEvent) -> Vec2 { vec2(F32(event.x), F32(event.y)) }

pub fn press(event: PointerEvent) {
  if event.button == 0 {
    @grip = Grip { start: place_of(event), now: place_of(event) }
  }
}

pub fn move(event: PointerEvent) {
  Grip { start, is_drag, .. } = @grip else return
  now = place_of(event)
  @grip = Grip { start, now, is_drag: is_drag or (now - start).length() > longest_tap }
}

// Returns true if the press was a tap.
pub fn release() -> Bool { @grip.take()?.is_drag == false }

pub fn set_key(key: Str, is_held: Bool) {
  @held_keys.retain(other => other != key)
  if is_held { @held_keys.push(key) }
}

// A key that's let go in another window is never reported.
task let_go {
  loop {
    await Window.wait_for(["blur"])
    (@grip, @held_keys) = (none, [])
  }
}
