// Sugars voyage 7 in a real pan, and checks where the snow lies. It exits with 1 if a check fails.
// README.md says how to run it.
import /site/src/cell { Cell }
import /site/src/draw/portrait { portrait_of }
import /site/src/testing/cells { cells_of, land_area, under_snow }
import /site/src/testing/worlds { sail_to }
import /site/src/world { World }
import ./checks { Checks }

fn main() -> u8 {
  var checks = Checks()
  at_20 = sailed(World(7), 20.0)
  at_40 = sailed(at_20, 40.0)
  leave_it_to_melt(edit checks, sugared(at_40))
  tap_twice(edit checks, sugared(at_40))
  leave_it_to_the_cook(edit checks, at_20)
  checks.exit_code()
}

fn leave_it_to_melt(edit checks: Checks, take world: World) {
  world = sailed(world, 45.0)
  (land, snowy) = (land_area(world.pan), snowy_cells(world))
  checks.check(
    "at 45, {snowy.size} of the land's {land} cells have snow",
    0 < snowy.size < land / 10,
  )
  checks.check(
    "the peaks have it wherever there's no butter",
    snowy.filter(is_peak) == cells_of(world.pan).filter(cell => is_peak(cell) and cell.butter == 0),
  )

  for (seconds, lowest) in [(45.0, some(15)), (59.0, 15), (70.0, 19), (80.0, none)] {
    world = sailed(world, seconds)
    line = snowy_cells(world).map(cell => Int(cell.up.height) / 1000).min()
    is_dry = snowy_cells(world).all(cell => cell.batter == 0 and cell.up.lake < 700)
    checks.check(
      "at {seconds}, the snow line is right, with no sea or lake",
      line == lowest and is_dry,
    )
  }
}

fn tap_twice(edit checks: Checks, take world: World) {
  for seconds in [41.0, 48.0] {
    world = sailed(world, seconds)
    world.toss()
    world = sailed(world, seconds + 3.0)
    is_high = cells_of(world.pan).any(cell => cell.up.height > 15_000)
    checks.check(
      "age {world.ages.size}'s high land has no snow",
      is_high and snowy_cells(world).is_empty(),
    )
  }
}

fn leave_it_to_the_cook(edit checks: Checks, at_20: World) {
  world = sailed(sugared(at_20), 33.9)
  checks.check(
    "the snow is whole before the toss",
    snowy_cells(world).any(cell => cell.up.height < 15_100),
  )
  (tossed, unsugared) = (sailed(world, 34.0), sailed(at_20, 34.0))
  checks.check(
    "age 1's picture has none",
    tossed.is_posing() and portrait_of(tossed.pan).items() == portrait_of(unsugared.pan).items(),
  )
  checks.check("age 2 has none", snowy_cells(sailed(tossed, 37.0)).is_empty())
}

fn sailed(take world: World, seconds: F64) -> World {
  sail_to(edit world, seconds)
  world
}

fn sugared(take world: World) -> World {
  world.add_sugar()
  world
}

fn is_peak(cell: Cell) -> Bool { cell.up.height > 25_000 }

fn snowy_cells(world: World) -> List<Cell> { under_snow(world.pan, world.sugar.lying) }
