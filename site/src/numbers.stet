// How a new voyage gets its number.

// The next number up from `seed` that isn't kept. After the largest comes 0.
pub fn next_unkept(seed: u32, kept: [u32]) -> u32 {
  claim not kept.has(result)
  claim every skipped: u32 {
    if 0 < skipped -% seed < result -% seed { kept.has(skipped) }
  }

  claim if not kept.has(seed +% 1) { result == seed +% 1 }

  var next = seed +% 1
  while kept.has(next) { next = next +% 1 }

  next
}

expect next_unkept(7, [8, 7]) == 9 and next_unkept(7, [10, 6]) == 8

expect next_unkept(u32.max_value(), []) == 0
  and next_unkept(u32.max_value() - 1, [0, u32.max_value()]) == 1
