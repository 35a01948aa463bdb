test "no name comes twice in ninety ages, even if the weather never changes" (
  seed: u32,
  weather: Weather,
) {
  expect Set.of(List.filled_by(90, k => name_of_age(seed, k + 1, weather))).size == 90
}

test "an age is named for its weather" (seed: u32, weather: Weather) {
  expect epithets(weather).any(epithet => name_of_age(seed, 2, weather).contains(epithet))
}
