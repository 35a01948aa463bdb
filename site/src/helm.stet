// A drag, or a held arrow key, leans the ship.
import shading { Vec2, vec2 }
import ./grips { Grips }

var pointers = Grips()
var held_keys: List<Text> = []

pub live lean = @pointers.lean()
  + vec2(axis(@held_keys, "ArrowLeft", "ArrowRight"), axis(@held_keys, "ArrowUp", "ArrowDown"))

fn axis(keys: [Text], less: Str, more: Str) -> F32 {
  F32(keys.count(key => key == more) - keys.count(key => key == less))
}

fn place_of(event: PointerEvent) -> Vec2 { vec2(F32(event.x), F32(event.y)) }

pub fn press(event: PointerEvent) {
  if event.button == 0 { @pointers.press(event.id, place_of(event)) }
}

pub fn move(event: PointerEvent) { @pointers.move(event.id, place_of(event)) }

// Returns true if the press was a tap.
pub fn release(event: PointerEvent) -> Bool { @pointers.release(event.id) }

pub fn set_key(key: Str, is_held: Bool) {
  @held_keys.retain(other => other != key)
  if is_held { @held_keys.push(key) }
}

// A key that's let go in another window is never reported.
task let_go {
  loop {
    await Window.wait_for(["blur"])
    (@pointers, @held_keys) = (Grips(), [])
  }
}
