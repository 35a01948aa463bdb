import shading { vec2 }

test "the berries gather on the low side, without leaving the saucer or piling up" {
  var berries = handful()
  for _ in 0..300 { roll(edit berries, vec2(-0.3, 0)) }
  expect berries.all(berry => berry.at.x < 0 and berry.at.length() < 0.17)
  for berry in berries {
    expect berries.count(other => (other.at - berry.at).length() < berry_radius * 1.6) == 1
  }
}
