const pool = Column { bed: 0, depth: 4000 }

test "a level pool lies still until it's tilted" {
  expect exchange(pool, pool, 0, 4000, 8) == 0
  expect exchange(pool, pool, 160, 4000, 8) == 20
  expect exchange(pool, pool, -160, 4000, 8) == -20
}

test "a pool can't climb a dry bank that's higher than its surface" {
  expect exchange(pool, Column { bed: 5000, depth: 0 }, 160, 4000, 8) == 0
  expect exchange(pool, Column { bed: 3000, depth: 0 }, 160, 4000, 8) == 145
}

test "a thin film runs more slowly" { expect exchange(pool, pool, 160, 256, 8) == 5 }
