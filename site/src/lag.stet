// Notices when the kept copy of a voyage is too far behind the one that's sailing.
import tab

// A sudden end may lose ten seconds, and this leaves one of those for the notice to be drawn.
const longest_lag = 9s

pub var is_behind = false

// When the voyage had got as far as it has now, and as far as its stored copy.
pub var sailed_at = Clock.monotonic()
var kept_as_of = Clock.monotonic()

// The voyage has been standing still, so the time up to now has left nothing to lose.
pub fn start_afresh() {
  (@sailed_at, @kept_as_of) = (Clock.monotonic(), Clock.monotonic())
}

pub fn note_frame() { @sailed_at = Clock.monotonic() }

// `as_of` is what `sailed_at` was when the copy was taken.
pub fn note_stored(as_of: MonotonicTime) { @kept_as_of = max(@kept_as_of, as_of) }

task notice {
  run while tab.visible
  restart on @kept_as_of

  lag = Clock.monotonic() - @kept_as_of
  if lag < longest_lag {
    @is_behind = false
    await sleep(longest_lag - lag)
  }

  @is_behind = true
}
