// Sails a whole voyage on the CPU, and prints how each age turned out. It exits with 1 if a rule
// was broken, or if an age didn't look delicious. README.md says how to run it.
import cli
import shading { Vec2, direction }
import /site/src/cell { Cell, Face }
import /site/src/grid { cells_across, middle }
import /site/src/pan { Pan }
import /site/src/ship { steps_per_second }
import /site/src/world { World }
import ./tasting { Measure }

// Checks an hour of Pancake Tides.
data Options {
  seed: u32 = 1,  // which voyage to sail
  meddle: Bool,   // tap every twenty seconds, add butter and lean the ship, as a viewer might
}

Options is cli.Cli

fn main() -> u8 {
  options = cli.read<Options>("hour") catch e { return cli.report(e) }
  faults = sail(options)
  for fault in faults { Console.print("FAILED: {fault}") }
  if not faults.is_empty() { return 1 }
  Console.print("The hour passed.")
  0
}

fn sail(options: Options) -> List<Text> {
  var world = World(options.seed), faults = List<Text>()
  Console.print("age" + Measure.all.map(measure => measure.name.pad_start(11)).join(""))
  while world.ship.seconds() < 3600.0 {
    age = world.ages.size
    for fault in live_an_age(edit world, options) { faults.push("in age {age}, {fault}") }
  }

  if world.ages.size < 60 { faults.push("there were only {world.ages.size} ages") }
  if world.pan.pans_outgrown < 10 {
    faults.push("it outgrew only {world.pan.pans_outgrown} pans")
  }

  faults
}

// Steps the world from one catch to the next, and returns what was wrong.
fn live_an_age(edit world: World, options: Options) -> List<Text> {
  (age, pans, first) = (world.ages.size, copy world.pan.pans_outgrown, cells_of(world.pan))
  while world.cook.flight is none { step(edit world, options) }
  last = cells_of(world.pan)
  var faults = taste(age, first, last, options)
  if not has_endured(first, last) { faults.push("some land sank, grew paler or lost its lake") }
  if not is_within_reach(world.pan) { faults.push("the land spread beyond its reach") }

  while world.cook.flight is not none { step(edit world, options) }
  if world.pan.pans_outgrown == pans and land_area(cells_of(world.pan)) < land_area(last) {
    faults.push("the catch lost some land")
  }

  faults
}

fn step(edit world: World, options: Options) {
  if world.ship.seconds() > 3700.0 { panic("an age never ended") }
  if not options.meddle { return world.step(Vec2.zero()) }

  (round, steps) =
    (world.ship.steps / (20 * steps_per_second), world.ship.steps % (20 * steps_per_second))
  if steps == 10 * steps_per_second { world.add_butter() }
  if steps == 19 * steps_per_second { world.toss() }
  world.step(if round % 3 == 1 { direction(F32(round)) } else { Vec2.zero() })
}

fn taste(age: Int, first: [Cell], last: [Cell], options: Options) -> List<Text> {
  var row = "{age}".pad_start(3), faults = List<Text>()
  for measure in Measure.all {
    value = measure.of_age(first, last)
    row.add(value.to_fixed(1).pad_start(11))
    if not measure.allows(value, options.meddle) {
      faults.push("{measure.name} was {value.to_fixed(1)}%")
    }
  }

  Console.print(row)
  faults
}

fn cells_of(pan: Pan) -> List<Cell> { pan.cells.cells.items() }

fn land_area(cells: [Cell]) -> Int { cells.count(cell => cell.is_land()) }

fn has_endured(first: [Cell], last: [Cell]) -> Bool {
  for k, cell in last {
    if is_less(cell.up, first[k].up) or is_less(cell.down, first[k].down) { return false }
  }

  true
}

fn is_less(now: Face, before: Face) -> Bool {
  now.height < before.height or now.toast < before.toast or now.lake < before.lake
}

fn is_within_reach(pan: Pan) -> Bool {
  for k, cell in cells_of(pan) {
    (across, down) = (k % cells_across - middle - pan.lie.x, k / cells_across - middle - pan.lie.y)
    if cell.is_land() and across * across + down * down > pan.lie.reach * pan.lie.reach {
      return false
    }
  }

  true
}
