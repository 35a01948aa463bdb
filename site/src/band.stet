// Where there's room for a question, clear of the button that raised it.

// A band right across the window, in pixels from its top.
pub data Band { top: Int, bottom: Int }

// A phone gives a tap to a button that's near it, so the question keeps this far away.
const clearance = 24

// The larger part of what's in sight, above the button or below it.
pub fn room_beside(button: Band, in_sight: Band) -> Band {
  // No row of pixels in the room is on the button, or near it.
  claim every row in result.top..result.bottom {
    row < button.top - 24 or row >= button.bottom + 24
  }

  // It's all in sight, and has half of what the button leaves there, or more.
  claim in_sight.top <= result.top and result.bottom <= in_sight.bottom
  claim if button.top <= button.bottom and in_sight.top <= in_sight.bottom {
    2 * (result.bottom - result.top)
      >= (in_sight.bottom - in_sight.top) - (button.bottom - button.top) - 2 * 24
  }

  above = Band { top: in_sight.top, bottom: min(button.top - clearance, in_sight.bottom) }
  below = Band { top: max(button.bottom + clearance, in_sight.top), bottom: in_sight.bottom }
  if above.bottom - above.top > below.bottom - below.top { above } else { below }
}
