fn forecast(seed: u32, from_minute: Int) -> List<Weather> {
  List.filled_by(80, k => Weather.of_wind(wind_at(seed, F64(from_minute * 60 + k * 10))))
}

test "different seeds give different weather" { expect forecast(1, 0) != forecast(2, 0) }

test "any quarter of an hour has both a calm and a gale" (seed: u32, minute: u16) {
  expect forecast(seed, minute).has(:calm) and forecast(seed, minute).has(:gale)
}

test "the wind stays in range, and never jumps" (seed: u32, second: u16) {
  wind = wind_at(seed, F64(second))
  expect 0 <= wind <= 1
  expect wind.is_near(wind_at(seed, F64(second) + 1.0), 0.05)
}
