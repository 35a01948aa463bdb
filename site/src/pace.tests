// The steps of each frame after the first, when they come this far apart in milliseconds.
fn steps_with(gaps: [F64]) -> List<Int> {
  var pace = Pace(), now = 0.0, steps = List<Int>()
  expect pace.steps_for_frame(now) is none
  for gap in gaps {
    now += gap
    steps.push(pace.steps_for_frame(now) else panic("the clock has started"))
  }

  steps
}

// A hundred frames, which in turn come a millisecond early, a millisecond late and on time.
fn uneven_gaps(per_second: F64) -> List<F64> {
  List.filled_by(100, k => 1000.0 / per_second + if k % 3 == 1 { 2.0 } else { -1.0 })
}

test "frames that come a little unevenly still step the ship evenly" {
  expect steps_with(uneven_gaps(30.0)) == List.filled(100, 2)
  expect steps_with(uneven_gaps(60.0)) == List.filled(100, 1)
  expect steps_with(uneven_gaps(120.0)) == List.filled_by(100, k => k % 2)
}

test "a long frame makes up only six steps, and those after it are as even as before" {
  expect steps_with([60_000.0] + uneven_gaps(60.0)) == [6] + List.filled(100, 1)
}
