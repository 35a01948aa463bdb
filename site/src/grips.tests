import shading { vec2 }

type Finger = Int where 0 <= it <= 2
type Touch = down(x: u8, y: u8) | slide(x: u8, y: u8) | up

// Returns true if the touch ended a tap.
fn Grips.feel(edit self, finger: Finger, touch: Touch) -> Bool {
  match touch {
    :down(x, y) => @press(finger, vec2(F32(x), F32(y)))
    :slide(x, y) => @move(finger, vec2(F32(x), F32(y)))
    :up => return @release(finger)
  }

  false
}

test "each finger taps and leans just as it would alone" (touches: List<(Finger, Touch)>) {
  var together = Grips(), alone = List.filled(3, Grips())
  for (finger, touch) in touches {
    expect together.feel(finger, touch) == alone[finger].feel(finger, touch)
    expect (together.lean() - alone[0].lean() - alone[1].lean() - alone[2].lean()).length() < 0.001
  }
}

test "a press that wobbles is a tap, and one that strays is a drag even if it comes back" {
  var grips = Grips()
  grips.press(1, vec2(100, 100))
  grips.move(1, vec2(106, 108))
  expect grips.lean() == Vec2.zero() and grips.release(1)

  grips.press(1, vec2(100, 100))
  grips.move(1, vec2(210, 45))
  expect grips.lean() == vec2(1, -0.5)
  grips.move(1, vec2(100, 100))
  expect not grips.release(1)
}
