test "more toast is never drawn paler" {
  for k in 0..120 {
    (less, more) = (crust_color(F32(k) / 100), crust_color(F32(k + 1) / 100))
    expect more.r <= less.r and more.g <= less.g and more.b <= less.b
  }
}
