// Works out how many of the ship's steps each frame takes.
import ./ship { steps_per_second }

// Frames never come quite evenly. If their time added up to just a whole step, one that came early
// would take no step, and the next would take two. So the count is kept this far ahead. It's a
// quarter since at 120 frames a second, a half would add up to a whole step too.
const head_start = 0.25

// A hidden tab gets no frames, and a slow GPU few, so no frame makes up more steps than this.
const most_steps = 6

// Times are in milliseconds, and `frame_time` is how long the latest frame took.
pub type Pace {
  pub readonly frame_time: F64 = 0.0,
  last_frame: F64? = none,
  steps_due: F64 = head_start,
}

pub fn Pace.new() -> Pace { Pace {} }

// This is none for the first frame, which only starts the clock.
pub fn Pace.steps_for_frame(edit self, now: F64) -> Int? {
  @frame_time = now - try replace(edit @last_frame, now)
  earned = @frame_time / 1000.0 * F64(steps_per_second)
  @steps_due = min(@steps_due + earned, F64(most_steps) + head_start)

  var steps = 0
  while @steps_due >= 1.0 {
    @steps_due -= 1.0
    steps += 1
  }

  steps
}
