fn brightness_along(sky: Sky, y: F32) -> F32 {
  var sum: F32 = 0
  for k in -20..=20 { sum += sky.color_at(vec2(F32(k) / 20, y)).g }
  sum
}

test "the sky is darker in a gale, and at night" {
  fair = brightness_along(Sky(0, 0), -0.5)
  expect brightness_along(Sky(0, 1), -0.5) < fair / 2
  expect brightness_along(Sky(426, 0), -0.5) < fair / 2
}

test "the horizon can be seen at every hour, in any weather" {
  sky = Sky(F32(each(0..10)) * 60, F32(each(0..3)) / 2)
  expect brightness_along(sky, -0.06) > brightness_along(sky, 0.02) * 1.2
}
