// Sugars voyage 7 in a real pan, and checks where the snow lies. It exits with 1 if a check fails.
// README.md says how to run it.
import shading { Vec2 }
import /site/src/cell { Cell }
import /site/src/draw/portrait { portrait_of }
import /site/src/world { World }

type Checks { has_failed: Bool = false }

fn main() -> u8 {
  var checks = Checks {}
  at_20 = sailed(World(7), 20.0)
  at_40 = sailed(at_20, 40.0)
  checks.leave_it_to_melt(sugared(at_40))
  checks.tap_twice(sugared(at_40))
  checks.leave_it_to_the_cook(at_20)
  if checks.has_failed { 1 } else { 0 }
}

fn Checks.check(edit self, what: Str, holds: Bool) {
  Console.print("{if holds { "ok" } else { "FAILED" }}: {what}")
  if not holds { @has_failed = true }
}

fn Checks.leave_it_to_melt(edit self, take world: World) {
  world = sailed(world, 45.0)
  (land, snowy) = (cells_of(world).count(cell => cell.is_land()), snowy_cells(world))
  @check("at 45, {snowy.size} of the land's {land} cells have snow", 0 < snowy.size < land / 10)
  @check(
    "the peaks have it wherever there's no butter",
    snowy.filter(is_peak) == cells_of(world).filter(cell => is_peak(cell) and cell.butter == 0),
  )

  for (seconds, lowest) in [(45.0, some(15)), (59.0, 15), (70.0, 19), (80.0, none)] {
    world = sailed(world, seconds)
    line = snowy_cells(world).map(cell => Int(cell.up.height) / 1000).min()
    is_dry = snowy_cells(world).all(cell => cell.batter == 0 and cell.up.lake < 700)
    @check("at {seconds}, the snow line is right, with no sea or lake", line == lowest and is_dry)
  }
}

fn Checks.tap_twice(edit self, take world: World) {
  for seconds in [41.0, 48.0] {
    world = sailed(world, seconds)
    world.toss()
    world = sailed(world, seconds + 3.0)
    is_high = cells_of(world).any(cell => cell.up.height > 15_000)
    @check(
      "age {world.ages.size}'s high land has no snow",
      is_high and snowy_cells(world).is_empty(),
    )
  }
}

fn Checks.leave_it_to_the_cook(edit self, at_20: World) {
  world = sailed(sugared(at_20), 33.9)
  @check(
    "the snow is whole before the toss",
    snowy_cells(world).any(cell => cell.up.height < 15_100),
  )
  (tossed, unsugared) = (sailed(world, 34.0), sailed(at_20, 34.0))
  @check(
    "age 1's picture has none",
    tossed.is_posing() and portrait_of(tossed.pan).items() == portrait_of(unsugared.pan).items(),
  )
  @check("age 2 has none", snowy_cells(sailed(tossed, 37.0)).is_empty())
}

fn sailed(take world: World, seconds: F64) -> World {
  while world.ship.seconds() < seconds { world.step(Vec2.zero()) }
  world
}

fn sugared(take world: World) -> World {
  world.add_sugar()
  world
}

fn is_peak(cell: Cell) -> Bool { cell.up.height > 25_000 }

fn cells_of(world: World) -> List<Cell> { world.pan.cells.cells.items() }

fn snowy_cells(world: World) -> List<Cell> {
  summit = world.pan.summit().items()[0]
  cells_of(world).filter(cell => world.sugar.lying.on(cell, summit) > 0)
}
