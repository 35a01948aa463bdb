import ../testing/worlds { sail_to }
import ../world { tiny_world }

fn is_out_of_sight(layout: Layout, world: World) -> Bool {
  sieve = Sieve.in_galley(layout, world) else return true
  sieve.center.x - hoop_radius > layout.from_window(vec2(1, 1)).x
    and sieve.falling_sugar(world).all(flurry => flurry.thickness < 0.02)
}

test "in any window, the sieve comes from out of sight, sifts over the pancake and leaves" {
  layout = Layout(each(0.45, 1, 1.6, 3))
  var world = tiny_world(seed: u32(each(1..8)))
  sail_to(edit world, 40.0)
  expect Sieve.in_galley(layout, world) is none
  world.add_sugar()
  expect is_out_of_sight(layout, world)

  sail_to(edit world, 41.0)
  sieve = Sieve.in_galley(layout, world) else panic("the sieve is out")
  expect (sieve.center - world.cook.place_of_heart(world.pan)).length() < world.pan.reach()
  expect sieve.falling_sugar(world).size == 20

  sail_to(edit world, 41.98)
  expect is_out_of_sight(layout, world)
  sail_to(edit world, 42.0)
  expect Sieve.in_galley(layout, world) is none
}

test "a toss at any moment sends the sieve away without a jump, and it doesn't come back" {
  layout = Layout(1.6)
  var world = tiny_world()
  world.add_sugar()
  for _ in 0..each(0, 10, 60, 110) { world.step(Vec2.zero()) }
  before = Sieve.in_galley(layout, world) else panic("the sieve is out")
  world.toss()
  world.step(Vec2.zero())
  expect Sieve.in_galley(layout, world) is some(after) and after.center == before.center

  for step in 1..300 {
    world.step(Vec2.zero())
    if step >= 20 { expect is_out_of_sight(layout, world) }
  }
}
