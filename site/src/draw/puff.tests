import ../grid { cell_at }

fn flying(world: World) -> List<Flurry> {
  flurries = puff_of(world) else return []
  flurries.items().filter(flurry => flurry.radius > 0)
}

test "a toss shakes a puff from just the snowy land, which flies outward and has gone by the catch" {
  set_time_limit(10m)
  var world = World(7)
  world.add_sugar()
  for _ in 0..40 { world.step(Vec2.zero()) }
  expect flying(world).is_empty()
  world.toss()
  world.step(Vec2.zero())
  first = flying(world)
  expect first.size > 40
  expect first.all(flurry => cell_at(world.pan.cells, flurry.center).up.height > 15_000)

  for _ in 0..30 { world.step(Vec2.zero()) }
  later = flying(world)
  expect later.size == first.size
  expect later.sum(flurry => flurry.center.length())
    > first.sum(flurry => flurry.center.length()) * 1.3

  for _ in 0..35 { world.step(Vec2.zero()) }
  expect world.cook.flight is not none and flying(world).is_empty()
}

test "there's no puff from a pancake that had no sugar, or whose sugar hadn't landed yet" {
  var world = World(7)
  if each(false, true) { world.add_sugar() }
  world.toss()
  world.step(Vec2.zero())
  expect world.cook.flight is not none and flying(world).is_empty()
}
