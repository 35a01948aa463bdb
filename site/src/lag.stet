// Notices when the kept copy of a voyage is too far behind the one that's sailing.
import tab
import ./keeper

// A sudden end may lose ten seconds, and this leaves one of those for the notice to be drawn.
const longest_lag = 9s

pub var is_behind = false

var stood_still_until = Clock.monotonic()

// A reload would lose nothing from before this.
live safe_as_of = max(keeper.stored_as_of, @stood_still_until)

// The voyage has been standing still, so the time up to now has left nothing to lose.
pub fn start_afresh() { @stood_still_until = Clock.monotonic() }

// A hidden voyage stands still, so once it has been kept it falls no further behind.
task return_from_hiding {
  run while tab.visible

  if not keeper.is_busy { start_afresh() }
}

task notice {
  run while tab.visible
  restart on @safe_as_of

  lag = Clock.monotonic() - @safe_as_of
  if lag < longest_lag {
    @is_behind = false
    await sleep(longest_lag - lag)
  }

  @is_behind = true
}
